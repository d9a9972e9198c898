// The button that copies a chant's link, and the dialog that shows the link if that's refused.
import browser
import icons { Icon }
import widgets/dialog
import widgets/toasts
import ./book { Fortune }
import ./link { code_for }

var uncopied: Text? = none

// The site may be in any folder, even one whose name has an apostrophe.
pub fn link_to_circle(id: Str) -> Text {
  "{window.location.origin}{window.location.pathname.replace("'", "%27")}?circle={id}"
}

action send(fortune: Fortune) {
  skip if running

  link = "{link_to_circle(fortune.circle)}&chant={code_for(fortune.words)}"
  if await Clipboard.write(link) {
    toasts.show("The link is copied. Paste it to a friend.", kind: :success)
  } else {
    @uncopied = link
  }
}

pub view SendButton(fortune: Fortune, ...button) {
  <button class="send" on.click={send(fortune)} ...><Icon name={icons.send}/>"Send"</button>
}

pub view UncopiedLink() {
  if @uncopied is some(link) {
    <dialog.Dialog class="uncopied" aria-label="Send this link" on.close={@uncopied = none}>
      <header>
        <h2>"Send this link"</h2>
        <button on.click={@uncopied = none}>"Done"</button>
      </header>
      <p>"It couldn't be copied for you, so copy it from here."</p>
      <textarea
        aria-label="Link to your chant"
        readonly
        autofocus
        value={link}
        on.mount={element.select()}
      ></textarea>
    </dialog.Dialog>
  }
}
