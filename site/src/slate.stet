// The chant so far, and the buttons that change it.
import icons { Icon }
import ./game
import ./tray { tone_of }

pub view Slate() {
  <section class="slate" aria-label="Your chant">
    <h2>"Your chant"</h2>
    <div class="lines" tabindex="-1">
      if game.words.is_empty() {
        <p>"The words that you pick line up here."</p>
      } else {
        <ul class="sung">
          for word in game.words { <li><SungWord word={word}/></li> }
        </ul>
      }
    </div>
    <Controls/>
  </section>
}

view SungWord(word: Text) {
  live is_now = game.next_beat is some(beat) and game.words[beat.word] == word

  <span class="word tone-{tone_of(word)}" class.now={@is_now}>
    <span class="text">{word}</span>
  </span>
}

view Controls() {
  <div class="controls">
    <button class="sing" disabled={game.words.is_empty()} on.click={game.sing_or_skip()}>
      if game.is_counting {
        <Icon name={icons.fast_forward}/>"Skip"
      } else {
        <Icon name={icons.music}/>"Sing it"
      }
    </button>
    <button disabled={game.words.is_empty()} on.click={game.take_back()}>
      <Icon name={icons.undo_2}/>"Take back"
    </button>
    <button disabled={game.words.is_empty()} on.click={game.clear()}>
      <Icon name={icons.eraser}/>"Rub out"
    </button>
  </div>
}
