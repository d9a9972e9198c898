// The rhyming words, and how a chant made of them is set out as a verse.
import ./word { length_of }

pub table Rhyme | sound: Str | spelled: Str {
  ee            | "ee"       | "me be tea sea bee tree knee flea three agree settee referee jubilee jamboree bumblebee chimpanzee"
  oo            | "oo"       | "do to you new zoo moo blue flew into shoe stew kazoo canoe cuckoo bamboo through shampoo kangaroo cockatoo toodleloo hullabaloo"
  eye           | "eye"      | "I my by pie sky fly tie high reply magpie lullaby firefly hushabye butterfly dragonfly"
  ay            | "ay"       | "day hay bay play tray today spray hooray sleigh ballet holiday bouquet stowaway yesterday"
  oh            | "oh"       | "O go toe bow snow crow show hello banjo tiptoe rainbow buffalo piccolo bungalow scarecrow"
  oon           | "oon"      | "moon tune spoon prune baboon lagoon balloon raccoon bassoon macaroon afternoon tablespoon"
  at            | "at"       | "at cat hat bat mat rat sat fat gnat splat wombat cravat acrobat pussycat aristocrat"
  ing           | "ing"      | "king ring wing swing spring string anything everything"
  ake           | "ake"      | "cake lake rake snake pancake cupcake milkshake snowflake cheesecake"
  ail           | "ail"      | "pail tail sail gale whale snail pigtail ponytail fairytale fingernail"
  ight          | "ight"     | "kite night light sprite delight tonight twilight moonlight satellite meteorite"
  air           | "air"      | "air bear pear hare chair stair square eclair funfair armchair underwear everywhere"
  og            | "og"       | "dog log fog bog frog clog bulldog hedgehog sheepdog"
  op            | "op"       | "mop top pop shop treetop gumdrop lollipop raindrop"
  on            | "on"       | "on upon"
  apple         | "apple"    | "apple pineapple"
}

pub fn Rhyme.words(self) -> List<Text> { words_in(@spelled) }

pub fn words_in(text: Str) -> List<Text> { text.split(' ').list().map(word => Text(word)) }

const rhymes_by_word = index_rhymes()

fn index_rhymes() -> Map<Text, Rhyme> {
  var index = Map<Text, Rhyme>()
  for rhyme in Rhyme.all {
    for word in rhyme.words() { index[word.lower_ascii()] = rhyme }
  }

  index
}

// A word that isn't in the table, in any capitals, has no rhyme and is a filler.
pub fn rhyme_of(word: Str) -> Rhyme? { rhymes_by_word.get(word.lower_ascii()) }

// The last word rhymes with an earlier one.
pub spec fn has_rhyming_end(words: [Text]) -> Bool {
  words.size > 0
    and rhyme_of(words[words.size - 1]) is some(ending)
    and any word in words[..words.size - 1] { rhyme_of(word) == ending }
}

// Where the second line begins, if the last word rhymes with an earlier one. Of several such words,
// the one nearest the middle ends the first line.
fn line_break(words: [Text]) -> Int? {
  claim (result is not none) == has_rhyming_end(words)

  ending = try rhyme_of(try words.last())
  var breaks = List<Int>()
  for at in 1..words.size {
    invariant breaks.is_empty() == every word in words[..at - 1] { rhyme_of(word) != ending }

    if rhyme_of(words[at - 1]) == ending { breaks.push(at) }
  }

  breaks.min_by(at => (2 * at - words.size).abs())
}

pub fn ends_on_rhyme(words: [Text]) -> Bool {
  claim result == has_rhyming_end(words)

  line_break(words) is not none
}

// A chant that ends on a rhyme is a couplet, and any other is one line.
pub fn verse(words: [Text]) -> List<Text> {
  at = line_break(words) else return ["{words.join(" ")}!"]
  ["{words[..at].join(" ")},", "{words[at..].join(" ")}!"]
}

// Some of a tray's words, shortest first. The fillers' shelf has no rhyme.
pub data Shelf { rhyme: Rhyme?, words: List<Text> }

// A word that rhymes with nothing else in this tray can only be a filler there.
pub fn rhyme_in(tray: [Text], word: Str) -> Rhyme? {
  rhyme = try rhyme_of(word)
  if tray.any(other => other != word and rhyme_of(other) == rhyme) { rhyme } else { none }
}

// The player's own word needs no partner to count as a rhyme, and can be a tile's partner.
pub fn rhyme_among(tray: [Text], own_words: [Text], word: Str) -> Rhyme? {
  rhyme = try rhyme_of(word)
  if own_words.any(own => rhyme_of(own) == rhyme) { rhyme } else { rhyme_in(tray, word) }
}

// Sorts a tray onto a shelf for each rhyme, and a last one for the fillers.
pub fn shelves(tray: [Text]) -> List<Shelf> {
  all = Rhyme.all.map(rhyme => shelf(tray, rhyme)) + [shelf(tray, none)]
  all.filter(it => not it.words.is_empty())
}

fn shelf(tray: [Text], rhyme: Rhyme?) -> Shelf {
  words = tray.filter(word => rhyme_in(tray, word) == rhyme)
  Shelf { rhyme, words: words.sorted_by(word => (length_of(word), word[..])) }
}
