// The words to choose from, with a shelf for each rhyme.
import ./game
import ./hinting
import ./rhyme { Rhyme, rhyme_among, rhyme_of, shelves }
import ./word { length_of }

live shelved = shelves(game.circle.puzzle.tray)
live own_words = game.round.chant.own_words()
live own_rhymes = unshelved_rhymes()

pub view Tray() {
  <section class="tray" aria-label="Word tray" tabindex="-1">
    <h2>"Pick a word"</h2>
    for shelf in @shelved key shelf.rhyme {
      <div class="shelf">
        <h3>
          if shelf.rhyme is some(rhyme) { "“{rhyme.sound}” rhymes" } else { "fillers" }
        </h3>
        <div class="words">
          for word in shelf.words { <Tile word={word}/> }
        </div>
      </div>
    }
  </section>
}

// A used tile is only marked as disabled, since one that really was would drop the keyboard's
// focus.
view Tile(word: Text) {
  <button
    class="tile tone-{tone_of(word)}"
    class.hinted={hinting.advice == :add(word)}
    aria-label="{word}, {length_of(word).with_noun("letter", "letters")}"
    aria-disabled={game.words.has(word) or not game.has_room}
    on.click={game.add(word)}
  >
    {word} <small>"{length_of(word)}"</small>
  </button>
}

// Words that rhyme share a color. Tone 0 is the fillers' white, 1 to 4 are the shelves', and 5 to 7
// are for rhymes that the player's own words bring in, which have no shelf.
pub fn tone_of(word: Text) -> Int {
  rhyme = rhyme_among(game.circle.puzzle.tray, @own_words, word) else return 0
  if @own_rhymes.find(rhyme) is some(at) { return at % 3 + 5 }
  at = @shelved.find_where(shelf => shelf.rhyme == rhyme) else panic("any other rhyme has a shelf")
  at % 4 + 1
}

fn unshelved_rhymes() -> List<Rhyme> {
  var rhymes = List<Rhyme>()
  for rhyme in @own_words.filter_map(word => rhyme_of(word)) {
    if not @shelved.any(shelf => shelf.rhyme == rhyme) { rhymes.push_unique(rhyme) }
  }

  rhymes
}
