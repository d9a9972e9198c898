// A line that says how the chant is going, and what to do next.
import ./careers { article_of, prophecy_of }
import ./game

live is_astray = game.fallen_letters.size > game.words_on_track

pub view Coach() {
  <p class="coach" class.astray={@is_astray} role="status">{remark()}</p>
}

fn remark() -> Text {
  (fallen, goal) = (game.fallen_letters, game.goal)
  if game.is_foretold { return "You'll be {article_of(goal)} {goal}!" }
  if @is_astray { return "No job here begins with {fallen}. Take a word back." }
  if game.is_counting { return "What will I be? Count and see…" }
  if game.is_hidden(goal) {
    return "Your clue, for {goal.size} letters: {prophecy_of(goal)}"
  }

  next = Char(goal[fallen.size])
  if fallen.is_empty() {
    "{game.circle.tip} Knock out {next} first."
  } else {
    "{fallen}… Now knock out {next}."
  }
}
