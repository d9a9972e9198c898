// The note that's passed to the player when a chant spells a job.
import ./careers { article_of, prophecy_of }
import ./circles { playground }
import ./game
import ./maker
import ./rhyme { ends_on_rhyme, verse }

pub view FortuneNote() {
  live has_star = ends_on_rhyme(game.words)

  <section class="fortune paper" aria-label="Your fortune">
    <h2>"You'll be {article_of(game.goal)} " <strong>"{game.goal}!"</strong></h2>
    <p>{prophecy_of(game.goal)}</p>
    <Verse words={game.words}/>
    if @has_star { <span class="sticker" aria-hidden="true">"★"</span> }
    <footer>
      <p class="mark">
        if @has_star {
          "It rhymes! Have a gold star."
        } else {
          "For a gold star, make the last word rhyme with an earlier one."
        }
      </p>
      <Onward/>
    </footer>
  </section>
}

pub view Verse(words: [Text]) {
  <blockquote>
    for at, line in verse(words) key at { <p>{capitalized(line)}</p> }
  </blockquote>
}

fn capitalized(line: Str) -> Text {
  initial = line.first_bytes(1)
  "{initial.upper_ascii()}{line[initial.size..]}"
}

view Onward() {
  if game.jobs_left.first() is some(job) {
    <button class="primary" autofocus on.click={game.want(job)}>
      if game.is_hidden(job) { "Try the mystery job" } else { "Now try {job}" }
    </button>
  } else if game.square is some(square) and playground.get(square + 1) is some(next) {
    <button class="primary" autofocus on.click={game.open(next)}>"Next circle"</button>
  } else {
    <button class="primary" autofocus on.click={maker.open()}>"Make your own"</button>
  }
}
