// The pages of the chant book, from which any chant can be sung again.
import icons { Icon }
import widgets/dialog
import ./book { Fortune }
import ./careers { picture_of }
import ./fortune { Verse }
import ./game
import ./progress
import ./sending { SendButton }

pub view Album(on.close) {
  live fortunes = progress.book.all()
  live stars = @fortunes.count(fortune => fortune.has_star())

  <dialog.Dialog class="album" aria-label="My chant book" on.close={on.close()}>
    <header>
      <h2>"My chant book"</h2>
      <button on.click={on.close()}>"Close"</button>
    </header>
    <p class="tally">
      if @fortunes.is_empty() {
        "It's empty so far. A chant is kept here for each job that you spell."
      } else {
        "{@fortunes.size.with_noun("chant", "chants")} and {@stars.with_noun("gold star", "gold stars")}"
      }
    </p>
    <div class="pages">
      for fortune in @fortunes key (fortune.circle, fortune.job, fortune.is_own) {
        <Leaf fortune={fortune} on.sing={on.close()}/>
      }
    </div>
  </dialog.Dialog>
}

view Leaf(fortune: Fortune, on.sing) {
  live name = if fortune.is_own { "my own {fortune.job}" } else { fortune.job }

  action sing() {
    skip if running

    if progress.has_unfinished_chant(fortune.circle) and not await may_rub_out() { return }
    game.replay(fortune)
    await on.sing()
  }

  <article class="paper">
    <header>
      <h3>
        "{picture_of(fortune.job)} {fortune.job}"
        if fortune.has_star() {
          <span class="star" role="img" aria-label="with a gold star">" ★"</span>
        }
        if fortune.is_own {
          <span class="pencilled" role="img" aria-label="with a pencil mark">
            <Icon name={icons.pencil}/>
          </span>
        }
      </h3>
      <div class="buttons">
        <button aria-label="Sing {@name}" on.click={sing()}>
          <Icon name={icons.music}/>"Sing"
        </button>
        <SendButton fortune={fortune} aria-label="Send {@name}"/>
      </div>
    </header>
    <Verse fortune={fortune}/>
  </article>
}

fn may_rub_out() -> Bool {
  await dialog.confirm(
    "Rub out your unfinished chant?",
    detail: "You've begun another chant in that circle, and this one would take its place.",
    accept: "Rub out and sing",
    decline: "Keep it",
  )
}
