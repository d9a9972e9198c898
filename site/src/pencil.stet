// The field in which the player writes a word of their own, or types over one of the chant's.
import browser
import icons { Icon }
import ./game
import ./word { length_of }

var typed = ""
var is_refused = false

// The word that's being typed over, and what was in the field before that began.
pub var old_word: Text? = none
var set_aside = ""

pub live is_in_use = not @typed.is_empty() or @is_refused or @old_word is not none

// The place follows the word, which may be moved meanwhile.
live old_place = if @old_word is some(word) { game.words.find(word) } else { none }
live at = @old_place else game.words.size

task put_down {
  restart on game.circle.id

  @set_aside = ""
  reset()
}

task forget_refusal {
  restart on game.words

  @is_refused = false
}

task give_up_on_lost_word {
  run while @old_word is not none and @old_place is none

  reset()
}

fn reset() {
  @typed = replace(edit @set_aside, "")
  @old_word = none
  @is_refused = false
}

pub fn begin_rewrite(word: Text) {
  if @old_word is none { @set_aside = @typed }
  @old_word = word
  @typed = word
  @is_refused = false
  Window.focus("pencil")
}

// After a rewrite, the focus goes back to the word, which may have grown out of sight.
fn finish() {
  if @old_place is some(place) {
    Window.focus("word-{place}")
    Window.scroll_into_view("word-{place}")
  }

  reset()
}

fn submit() {
  word = game.round.word_for(@typed, @at) catch _ {
    @is_refused = true
    return Window.focus("pencil")
  }

  if @old_place is some(place) {
    finish()
    game.rewrite(place, word)
  } else {
    reset()
    game.add(word)
    Window.focus("pencil")
  }
}

// What the typing would do, or why it wouldn't be taken.
fn outlook() -> Text {
  word = game.round.word_for(@typed, @at) catch refusal { return refusal.advice }
  "{length_of(word).with_noun("letter", "letters")}, which would knock out {game.round.letter_for(word, @at)}."
}

fn invitation() -> Text {
  if @old_word is some(word) { return "Rewrite “{word}”" }
  if game.words.is_empty() { return "Write your own word" }
  if game.has_room {
    "Write a word, or press one to rewrite"
  } else {
    "Press a word above to rewrite it"
  }
}

// The field stays enabled in a finished chant, or the rest of the typing would go to the shortcuts.
pub view Pencil() {
  <form class="pencil" class.in-use={@is_in_use} on.submit={submit()} on.keydown.escape={finish()}>
    <p id="outlook" class="outlook" role="status">
      if @is_refused {
        <strong role="alert">{outlook()}</strong>
      } else if not @typed.is_blank() {
        {outlook()}
      }
    </p>
    <div class="input">
      <Icon name={icons.pencil}/>
      <input
        id="pencil"
        key={@old_word}
        class="handwritten"
        aria-label={
          if @old_word is some(word) { "New word for {word}" } else { "Write your own word" }
        }
        aria-describedby="outlook"
        aria-invalid={@is_refused}
        placeholder={invitation()}
        autocomplete="off"
        autocapitalize="none"
        autocorrect="off"
        spellcheck="false"
        value={edit @typed}
        on.mount={if @old_word is not none { element.select() }}
        on.input={@is_refused = false}
      />
    </div>
    if @old_word is none {
      <button class="submit">"Add"</button>
    } else {
      <button class="submit primary">"Rewrite"</button>
      <button class="cancel" type="button" on.click={finish()}>"Cancel"</button>
    }
  </form>
}
