// What Will I Be: rig a skipping chant, so that the letters it counts out spell the job you want.
import site
import widgets/dialog
import widgets/tabs
import widgets/toasts
import widgets/tooltips
import ./book { Book }
import ./chalk { Writing }
import ./coach { Coach }
import ./counting  // Nothing calls its tasks, which start with the page.
import ./envelope { Envelope }
import ./fortune { FortuneNote }
import ./game
import ./hopscotch { Hopscotch }
import ./jobs { Jobs }
import ./keys
import ./maker { Maker }
import ./music
import ./progress
import ./round { Round }
import ./saving
import ./sending { UncopiedLink }
import ./slate { Slate }
import ./speaker { Speaker, WebAudio }
import ./stage { Stage }
import ./tools { Tools }
import ./tray { Tray }

with Speaker = WebAudio {}

// Nothing is played but the beats and the fanfare.
claim never uses Speaker.play except [music.sing, music.celebrate]

// Apart from Skip, no beat is counted without being sung, and none is sung without being counted.
claim never uses Round.skip_ahead except [game.sing_or_skip]
claim never uses Round.resume except [game.round_for]
claim never uses Round.hear_beat except [game.count_beat]
claim never uses music.sing except [game.count_beat]

// However a circle is reached, its draft is looked for first.
claim never uses Round.new except [game.round_for]

// Only the player chooses a goal.
claim never uses Round.set_goal except [game.set_goal, game.round_for]

// A circle's saved words and goal change only when the player edits the chant or chooses a job. So
// Sing it, Skip and counting never change them, and nor does opening a circle.
claim never uses progress.set_draft except [saving.keep_edit]
claim never uses progress.set_goal except [saving.keep_edit, saving.keep_choice]
claim never uses saving.keep_choice except [game.set_goal]

claim never uses saving.keep_edit except [
  game.add,
  game.rewrite,
  game.remove,
  game.move,
  game.take_back,
  game.clear,
  game.replay,
]

// A chant is cleared only by Rub out or the book, which both ask if they need to, or by choosing a
// job once it's finished.
claim never uses game.clear except [slate.rub_out]
claim never uses Round.clear except [game.clear, game.replay, Round.set_goal]

// The book is written only by the function that turns a sent chant away.
claim never uses Book.write except [Round.write_in]

const config = site.Config { base: "./" }

fn hear_key(key: KeyEvent) {
  Speaker.wake()
  keys.press(key)
}

view Page() {
  <div
    class="playground dark"
    role="presentation"
    on.click={Speaker.wake()}
    on.keydown={hear_key(event)}
  >
    <header>
      <h1><Writing text="WHAT WILL I BE?"/></h1>
      <Hopscotch/>
      <Tools/>
    </header>
    <main><tabs.Panel id="circles" class="panel"><Board key={game.circle.id}/></tabs.Panel></main>
    <Maker/>
    <UncopiedLink/>
    <dialog.ConfirmDialog/>
    <toasts.ToastList/>
    <tooltips.Tooltips/>
  </div>
}

view Board() {
  live is_covered = game.shows_fortune or game.is_sent

  <div class="board">
    <div class="wishes"><Jobs/></div>
    <div class="ground"><Stage/></div>
    <div class="desk">
      <div class="choosing" class.covered={@is_covered}>
        <Coach/>
        <div inert={@is_covered}><Tray/></div>
      </div>
      if @is_covered {
        <div class="cover">
          if game.shows_fortune { <FortuneNote/> } else { <Envelope/> }
        </div>
      }
      <Slate/>
    </div>
  </div>
}
