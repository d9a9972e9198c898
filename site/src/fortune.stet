// The note that's passed to the player when a chant spells a job.
import icons { Icon }
import ./book { Fortune }
import ./careers { article_of, prophecy_of }
import ./circles { playground }
import ./game
import ./maker
import ./pencil
import ./rhyme { verse }
import ./sending { SendButton }

pub view FortuneNote() {
  live fortune = game.round.fortune()

  <section class="fortune paper" aria-label="Your fortune">
    <h2>"You'll be {article_of(game.goal)} " <strong>"{game.goal}!"</strong></h2>
    <p>{prophecy_of(game.goal)}</p>
    <Verse fortune={@fortune}/>
    if game.has_star { <span class="sticker" aria-hidden="true">"★"</span> }
    if @fortune.is_own and not game.is_sent {
      <span class="sticker pencilled"><Icon name={icons.pencil}/></span>
    }
    <footer>
      <p class="mark">
        if game.is_sent {
          "This chant was sent to you, so it's your friend's win."
        } else if @fortune.is_own {
          "Your own chant gets a pencil mark. Ticks and gold stars are won with the tray's words."
        } else if game.has_star {
          "It rhymes! Have a gold star."
        } else {
          "For a gold star, make the last word rhyme with an earlier one."
        }
      </p>
      <div class="buttons">
        if not game.is_sent { <SendButton fortune={@fortune}/> }
        <Onward/>
      </div>
    </footer>
  </section>
}

pub view Verse(fortune: Fortune) {
  <blockquote class.handwritten={fortune.is_own}>
    for at, line in verse(fortune.words) key at { <p>{capitalized(line)}</p> }
  </blockquote>
}

fn capitalized(line: Str) -> Text {
  initial = line.first_bytes(1)
  "{initial.upper_ascii()}{line[initial.size..]}"
}

view Onward() {
  // Someone who is typing keeps the focus, or their next keys would be taken for shortcuts.
  var takes_focus = not pencil.is_in_use

  if game.is_sent {
    <button class="primary" autofocus on.click={game.put_away()}>"Have a go"</button>
  } else if game.jobs_left.first() is some(job) {
    <button class="primary" autofocus={@takes_focus} on.click={game.set_goal(job)}>
      if game.is_hidden(job) {
        "Try the mystery job"
      } else if job == game.goal {
        "Now try {job} with the tray"
      } else {
        "Now try {job}"
      }
    </button>
  } else if game.square is some(square) and playground.get(square + 1) is some(next) {
    <button class="primary" autofocus={@takes_focus} on.click={game.open(next)}>
      "Next circle"
    </button>
  } else {
    <button class="primary" autofocus={@takes_focus} on.click={maker.open()}>
      "Make your own"
    </button>
  }
}
