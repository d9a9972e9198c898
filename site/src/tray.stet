// The words to choose from, with a shelf for each rhyme.
import ./game
import ./rhyme { shelves }

live shelved = shelves(game.circle.puzzle.tray)

pub view Tray() {
  <section class="tray" aria-label="Word tray" tabindex="-1">
    <h2>"Pick a word"</h2>
    for shelf in @shelved key shelf.rhyme {
      <div class="shelf">
        <h3>
          if shelf.rhyme is some(rhyme) { "“{rhyme.sound}” rhymes" } else { "fillers" }
        </h3>
        <div class="words">
          for word in shelf.words { <Tile word={word}/> }
        </div>
      </div>
    }
  </section>
}

// A used tile is only marked as disabled, since one that really was would drop the keyboard's
// focus.
view Tile(word: Text) {
  <button
    class="tile tone-{tone_of(word)}"
    class.hinted={game.advice == :add(word)}
    aria-label="{word}, {word.size.with_noun("letter", "letters")}"
    aria-disabled={game.words.has(word) or not game.has_room}
    on.click={game.add(word)}
  >
    {word} <small>"{word.size}"</small>
  </button>
}

// Words that rhyme share a color. Tone 0 is the fillers' white.
pub fn tone_of(word: Text) -> Int {
  at = @shelved.find_where(shelf => shelf.rhyme is not none and shelf.words.has(word)) else return 0
  at % 4 + 1
}
