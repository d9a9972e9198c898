// The row of numbered squares that leads from circle to circle.
import widgets/tabs
import ./circles { playground }
import ./game
import ./saving

const squares: List<Int> = List.filled_by(playground.size, at => at)

pub view Hopscotch() {
  <tabs.Tabs
    id="circles"
    class="hopscotch"
    aria-label="Circles"
    items={squares}
    selected={game.square else -1}
    on.select={game.open(playground[value])}
  >
    view label(at) { <Square at={at}/> }
  </tabs.Tabs>
}

// Under its number, a square has a pip for each job.
view Square(at: Int) {
  live circle = playground[at]
  live fortunes = @circle.puzzle.jobs.map(job => saving.shown_book.find(@circle.id, job.name))

  <span class="numeral">{@circle.id}</span>
  <span class="pips" aria-hidden="true">
    for i, fortune in @fortunes key i {
      <span
        class="pip"
        class.spelled={fortune is not none}
        class.starred={fortune?.has_star() else false}
      ></span>
    }
  </span>
  <span class="sr-only">
    "{@circle.title}, {@fortunes.count(it => it is not none)} of {@fortunes.size} jobs"
  </span>
}
