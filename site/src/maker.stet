// The form that makes a circle for any jobs.
import icons { Icon }
import widgets/dialog
import ./game
import ./homemade { Problem, make_circle, most_jobs, surprise_jobs }

const seeds = 10_000
const examples: List<Text> = ["dragon", "wizard", "optional"]

var is_open = false

// The jobs outlast the form, which Escape or a stray click can close.
var typed = List.filled(most_jobs, Text(""))

pub fn open() { @is_open = true }

pub view Maker() {
  if @is_open {
    <dialog.Dialog aria-label="Make a circle" on.close={@is_open = false}>
      <JobsForm/>
    </dialog.Dialog>
  }
}

view JobsForm() {
  var problem: Problem? = none

  fn surprise() {
    @typed = surprise_jobs(Random.below(seeds))
    @problem = none
  }

  fn submit() {
    circle = make_circle(@typed, Random.below(seeds)) catch refusal {
      @problem = refusal
      return
    }

    game.open(circle)
    @is_open = false
  }

  <form on.submit={submit()} on.input={@problem = none}>
    <h2>"Make a circle"</h2>
    <p>
      "Name two or three jobs. You'll get a circle that can spell each, and a link to send to a friend."
    </p>
    for at in 0..most_jobs {
      <label>
        "Job {at + 1}"
        <input value={edit @typed[at]} placeholder={examples[at]} autocomplete="off"/>
      </label>
    }
    <p class="problem" role="alert">{@problem?.advice else ""}</p>
    <footer>
      <button type="button" class="ghost" on.click={@is_open = false}>"Cancel"</button>
      <button type="button" on.click={surprise()}><Icon name={icons.dices}/>"Surprise me"</button>
      <button class="primary">"Chalk it"</button>
    </footer>
  </form>
}
