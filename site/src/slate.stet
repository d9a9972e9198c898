// The chant so far, and the buttons that change it.
import icons { Icon }
import ./game
import ./tray { tone_of }

pub view Slate() {
  <section class="slate" aria-label="Your chant">
    <h2>"Your chant"</h2>
    <div class="lines" tabindex="-1">
      if game.words.is_empty() {
        <p>"The words that you pick line up here."</p>
      } else {
        <ul class="sung">
          for word in game.words { <li><SungWord word={word}/></li> }
        </ul>
      }
    </div>
    <Controls/>
  </section>
}

view SungWord(word: Text) {
  <span class="word tone-{tone_of(word)}"><span class="text">{word}</span></span>
}

view Controls() {
  <div class="controls">
    <button disabled={game.words.is_empty()} on.click={game.take_back()}>
      <Icon name={icons.undo_2}/>"Take back"
    </button>
    <button disabled={game.words.is_empty()} on.click={game.clear()}>
      <Icon name={icons.eraser}/>"Rub out"
    </button>
  </div>
}
