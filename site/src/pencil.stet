// The field in which the player writes a word of their own.
import icons { Icon }
import ./game
import ./word { length_of }

var typed = ""
var is_refused = false

pub live is_in_use = not @typed.is_empty()

live at = game.words.size

task put_down {
  restart on game.circle.id

  cancel()
}

fn cancel() {
  @typed = ""
  @is_refused = false
}

fn submit() {
  Window.focus("pencil")
  word = game.round.word_for(@typed, @at) catch _ {
    @is_refused = true
    return
  }

  game.add(word)
  cancel()
}

// What the typing would do, or why it wouldn't be taken.
fn outlook() -> Text {
  word = game.round.word_for(@typed, @at) catch refusal { return refusal.advice }
  "{length_of(word).with_noun("letter", "letters")}, which would knock out {game.round.letter_for(word, @at)}."
}

// The field stays enabled in a finished chant, or the rest of the typing would go to the shortcuts.
pub view Pencil() {
  <form class="pencil" on.submit={submit()} on.keydown.escape={cancel()}>
    <p id="outlook" class="outlook" role="status">
      if @is_refused {
        <strong role="alert">{outlook()}</strong>
      } else if not @typed.is_blank() {
        {outlook()}
      }
    </p>
    <div class="input">
      <Icon name={icons.pencil}/>
      <input
        id="pencil"
        class="handwritten"
        aria-label="Write your own word"
        aria-describedby="outlook"
        aria-invalid={@is_refused}
        placeholder="Write your own word"
        autocomplete="off"
        autocapitalize="none"
        autocorrect="off"
        spellcheck="false"
        value={edit @typed}
        on.input={@is_refused = false}
      />
    </div>
    <button>"Add"</button>
  </form>
}
