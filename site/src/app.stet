// What Will I Be: rig a skipping chant, so that the letters it counts out spell the job you want.
import icons { Icon }
import widgets/tabs
import widgets/tooltips
import ./chalk { Writing }
import ./coach { Coach }
import ./fortune { FortuneNote }
import ./game
import ./hopscotch { Hopscotch }
import ./jobs { Jobs }
import ./music
import ./slate { Slate }
import ./speaker { Speaker, WebAudio }
import ./stage { Stage }
import ./tray { Tray }

with Speaker = WebAudio {}

view Page() {
  <div class="playground dark" on.click={Speaker.wake()} on.keydown={Speaker.wake()}>
    <header>
      <h1><Writing text="WHAT WILL I BE?"/></h1>
      <Hopscotch/>
      <div class="tools"><SoundButton/></div>
    </header>
    <main><tabs.Panel id="circles" class="panel"><Board key={game.circle.id}/></tabs.Panel></main>
    <tooltips.Tooltips/>
  </div>
}

view Board() {
  <div class="board">
    <div class="wishes"><Jobs/></div>
    <div class="ground"><Stage/></div>
    <div class="desk">
      <div class="choosing" class.covered={game.shows_fortune}>
        <Coach/>
        <div inert={game.shows_fortune}><Tray/></div>
      </div>
      if game.shows_fortune { <div class="cover"><FortuneNote/></div> }
      <Slate/>
    </div>
  </div>
}

view SoundButton() {
  live label = if music.is_muted { "Turn the sound on" } else { "Turn the sound off" }

  <button class="ghost icon" aria-label={@label} data-tip={@label} on.click={music.toggle()}>
    <Icon name={if music.is_muted { icons.volume_x } else { icons.volume_2 }}/>
  </button>
}
