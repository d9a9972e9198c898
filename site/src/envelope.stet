// What lies over the tray while a sent chant waits to be heard, and is counted out.
import icons { Icon }
import ./game

pub view Envelope() {
  <section class="envelope paper" aria-label="A chant for you" tabindex="-1">
    <Icon name={if game.awaits_press { icons.mail } else { icons.mail_open }}/>
    <h2>"A friend has sent you a chant"</h2>
    if game.awaits_press {
      <button class="primary" autofocus on.click={game.sing_or_skip()}>
        <Icon name={icons.music}/>"Hear it"
      </button>
    } else {
      <p>"What will you be? Count and see…"</p>
    }
  </section>
}
