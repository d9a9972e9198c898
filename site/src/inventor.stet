// Invents a puzzle for any jobs. It writes the chants first, and chalks each letter into the circle
// wherever a word happens to land, so there's no need to search for a way to solve it.
import random { Rng }
import ./puzzle { Puzzle }
import ./rhyme { Rhyme, words_in }
import ./ring { Ring }
import ./word { length_of }

// The rhymes that end a couplet's lines. Adding one would change the circle that an old link opens.
const line_ends: List<Rhyme> = [
  :ee, :oo, :eye, :ay, :oh, :oon, :at, :ing, :ake, :ail, :ight, :air, :og, :op,
]

// None of these has one of those rhymes.
const fillers = words_in(
  "a ip in on up and the one big eeny with over pink silly apple under little wibble orange"
    + " hickory bippity pudding higgledy dumpling marmalade pineapple peppermint gooseberry"
    + " abracadabra gingerbread butterscotch"
)

pub const most_letters_in_circle = 18
const decoys = 2
const most_tries = 300

// The fewest letters from which each of these jobs can be spelled.
pub fn letters_needed(jobs: [Text]) -> List<Char> {
  var needed = List<Char>()
  for job in jobs {
    var spare = copy needed
    for letter in job.chars {
      if spare.find(letter) is some(at) { _ = spare.swap_remove(at) } else { needed.push(letter) }
    }
  }

  needed
}

// The same jobs and seed always give the same puzzle.
pub fn invent(jobs: [Text], seed: Int) -> Puzzle? {
  needed = letters_needed(jobs)
  var rng = random.new(seed)
  for _ in 0..most_tries {
    if attempt(jobs, needed, edit rng) is some(puzzle) { return puzzle }
  }

  none
}

// A circle that's partly chalked, and the letters that have yet to go in.
type Sketch { places: List<Char?>, unplaced: List<Char> }

fn attempt(jobs: [Text], needed: [Char], edit rng: Rng) -> Puzzle? {
  unplaced = needed + rng.sample(needed, (most_letters_in_circle - needed.size).clamp(0, decoys))
  var sketch = Sketch { places: List.filled(unplaced.size, none), unplaced }
  var chants = List<(Text, List<Text>)>()
  for at, rhyme in rng.sample(line_ends, jobs.size) {
    chants.push((copy jobs[at], try sketch.write_chant(jobs[at], rhyme, edit rng)))
  }

  rng.shuffle(edit sketch.unplaced)
  var letters = List<Char>()
  for letter in sketch.places { letters.push(letter else try sketch.unplaced.pop()) }

  Puzzle.from_chants(letters, chants)
}

// The chant is a couplet, with one rhyming word halfway through and another at the end.
fn Sketch.write_chant(edit self, job: Str, rhyme: Rhyme, edit rng: Rng) -> List<Text>? {
  var ring = Ring(@places.size), words = List<Text>()
  for letter in job.chars {
    ends_line = words.size + 1 == job.size / 2 or words.size + 1 == job.size
    var choices = (if ends_line { rhyme.words() } else { fillers }).filter(it => not words.has(it))
    rng.shuffle(edit choices)
    word = try @choose(choices, ring.standing(), letter)
    _ = ring.count_out(length_of(word))
    words.push(word)
  }

  words
}

// A word that lands on the letter, or else one that lands on a gap, where the letter is then put.
fn Sketch.choose(edit self, choices: [Text], standing: [Int], letter: Char) -> Text? {
  landings = choices.map(word => standing[(length_of(word) - 1) % standing.size])
  if landings.find_where(place => @places[place] == letter) is some(hit) { return choices[hit] }
  gap = try landings.find_where(place => @places[place] is none)
  spare = try @unplaced.find(letter)
  @places[landings[gap]] = @unplaced.swap_remove(spare)
  choices[gap]
}
