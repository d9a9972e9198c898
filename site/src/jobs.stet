// The jobs that this circle can spell, and which of them the player is after.
import icons { Icon }
import ./careers { picture_of }
import ./game
import ./sending { ShareButton }

pub view Jobs() {
  <section class="jobs" aria-label="Jobs">
    <header>
      <h2 class="title">{game.circle.title}</h2>
      <p>"I want to be…"</p>
      if game.square is none { <ShareButton/> }
    </header>
    <div>
      for job in game.circle.puzzle.jobs key job.name { <JobCard name={job.name}/> }
    </div>
  </section>
}

view JobCard(name: Str) {
  live is_hidden = game.is_hidden(name)
  live is_chosen = game.goal == name and not game.is_sent

  <button class="job" aria-pressed={@is_chosen} on.click={game.set_goal(name)}>
    <span class="picture" aria-hidden="true">
      if @is_hidden { "❔" } else { {picture_of(name)} }
    </span>
    <span class="name">
      if @is_hidden { "Mystery job" } else { {name} }
    </span>
    if game.has_pencil_mark(name) {
      <span class="pencil-mark" role="img" aria-label="with a pencil mark">
        <Icon name={icons.pencil}/>
      </span>
    }
    if game.fortune_for(name) is some(fortune) {
      if fortune.has_star() {
        <span class="won star" role="img" aria-label="with a gold star">"★"</span>
      } else {
        <span class="won" role="img" aria-label="spelled">"✓"</span>
      }
    }
  </button>
}
