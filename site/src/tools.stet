// The row of small buttons at the top of the page.
import icons { Icon }
import ./album { Album }
import ./help { Help }
import ./maker
import ./music

pub view Tools() {
  var shows_album = false
  var shows_help = false

  <div class="tools">
    <button class="make" aria-label="Make a circle" on.click={maker.open()}>
      <Icon name={icons.circle_plus}/><span>"Make a circle"</span>
    </button>
    <Tool label="My chant book" on.press={@shows_album = true}><Icon name={icons.book_open}/></Tool>
    <Tool
      label="Turn the sound {if music.is_muted { "on" } else { "off" }}"
      on.press={music.toggle()}
    >
      <Icon name={if music.is_muted { icons.volume_x } else { icons.volume_2 }}/>
    </Tool>
    <Tool label="How to play" on.press={@shows_help = true}>
      <Icon name={icons.circle_question_mark}/>
    </Tool>
  </div>
  if @shows_help { <Help on.close={@shows_help = false}/> }
  if @shows_album { <Album on.close={@shows_album = false}/> }
}

view Tool(label: Str, on.press, children: view()) {
  <button class="ghost icon" aria-label={label} data-tip={label} on.click={on.press()}>
    children()
  </button>
}
