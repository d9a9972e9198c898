// Says how the chant is going and what to do next, under the clue if the goal is a mystery.
import ./careers { article_of, prophecy_of }
import ./game
import ./hint { Hint, is_dead_end }
import ./hinting

live is_astray = game.fallen_letters.size > game.words_on_track
live is_stuck = not game.is_counting and is_dead_end(game.round)

pub view Coach() {
  <div class="coach" role="status">
    if game.is_hidden(game.goal) and not game.is_sent {
      <p>"Your clue, for {game.goal.size} letters: {prophecy_of(game.goal)}"</p>
    }
    if remark() is some(text) { <p class.astray={@is_astray or @is_stuck}>{text}</p> }
  </div>
}

fn remark() -> Text? {
  (fallen, goal) = (game.fallen_letters, game.goal)
  if game.is_foretold { return "You'll be {article_of(goal)} {goal}!" }
  if game.is_sent { return none }
  if hinting.advice is some(hint) { return whisper(hint) }
  if @is_astray { return way_back(fallen) }
  if game.is_counting { return "What will I be? Count and see…" }
  if @is_stuck {
    return "{fallen}… but no word that's left can reach the next letter. Go back, and try another way."
  }

  // A mystery job's next letter is for the player to work out.
  if game.is_hidden(goal) { return none }
  next = Char(goal[fallen.size])
  if fallen.is_empty() { return "{game.circle.tip} Knock out {next} first." }
  "{fallen}… Now knock out {next}."
}

fn way_back(fallen: Str) -> Text {
  goal = name_for(game.goal)
  begun = game.circle.puzzle.jobs.filter(job => job.name.starts_with(fallen))
  news = if begun.is_empty() {
    "doesn't begin {goal}"
  } else {
    "begins {begun.map(job => name_for(job.name)).join(" and ")}, not {goal}"
  }

  to_go = game.words.size - game.words_on_track
  "{fallen} {news}. Take back {to_go.with_noun("word", "words")}."
}

fn name_for(job: Str) -> Text {
  if game.is_hidden(job) { "the mystery job" } else { job }
}

fn whisper(hint: Hint) -> Text {
  match hint {
    :add(word) => "Psst! Try “{word}”."
    :write(length) => "Psst! Try a word of {length.with_noun("letter", "letters")}."
    :take_back(count) => "Psst! Take back {count.with_noun("word", "words")}, and try another way."
    :take_back_for_star(count) =>
      "Psst! Take back {count.with_noun("word", "words")}, and try another way for the gold star."
  }
}
