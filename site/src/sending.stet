// The buttons that copy a link to a chant or a circle, and the dialog that shows a chant's link if
// it can't be copied.
import browser
import icons { Icon }
import widgets/dialog
import widgets/toasts
import ./address { link_to_chant, link_to_circle }
import ./book { Fortune }
import ./game

var uncopied: Text? = none

action send(fortune: Fortune) {
  skip if running

  link = link_to_chant(fortune)
  if await Clipboard.write(link) {
    toasts.show("The link is copied. Paste it to a friend.", kind: :success)
  } else {
    @uncopied = link
  }
}

pub view SendButton(fortune: Fortune, ...button) {
  <button class="send" on.click={send(fortune)} ...><Icon name={icons.send}/>"Send"</button>
}

pub view UncopiedLink() {
  if @uncopied is some(link) {
    <dialog.Dialog class="uncopied" aria-label="Send this link" on.close={@uncopied = none}>
      <header>
        <h2>"Send this link"</h2>
        <button on.click={@uncopied = none}>"Done"</button>
      </header>
      <p>"It couldn't be copied for you, so copy it from here."</p>
      <textarea
        aria-label="Link to your chant"
        readonly
        autofocus
        value={link}
        on.mount={element.select()}
      ></textarea>
    </dialog.Dialog>
  }
}

action copy_link() {
  skip if running

  if await Clipboard.write(link_to_circle(game.circle.id)) {
    toasts.show("The link to this circle is copied.", kind: :success)
  } else {
    toasts.show("The link couldn't be copied, but it's in the address bar.", kind: :warning)
  }
}

pub view ShareButton() {
  <button class="share" on.click={copy_link()}><Icon name={icons.link}/>"Copy link"</button>
}
