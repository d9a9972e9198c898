// When the game saves: at an edit, at the choice of a job, as the count goes on, and at a win. Each
// saves only what it has changed, since another tab may have saved something newer. progress.stet
// does the storing, and app.stet's claims say what may lead to each save.
import ./book { Book }
import ./draft { Draft }
import ./game
import ./progress

live draft = game.round.draft()

// New words are saved with the goal that this tab shows. A finished chant has no words to save, so
// one that takes the place of an empty or a finished chant can change only the goal.
pub fn keep_edit(before: Draft) {
  if @draft.words != before.words {
    progress.set_draft(game.circle.id, @draft)
  } else if @draft.goal != before.goal {
    progress.set_goal(game.circle.id, @draft.goal)
  }
}

// The goal is saved by itself, so that choosing one can't write over another tab's chant.
pub fn keep_choice() { progress.set_goal(game.circle.id, @draft.goal) }

task keep_count {
  run while not game.is_sent
  restart on @draft.words, @draft.heard

  claim never uses Storage.set except [progress.set_count]

  progress.set_count(game.circle.id, @draft.words, @draft.heard)
}

// A win is saved at once, but isn't shown until it has been counted out.
var book_before_win: Book? = none
pub live shown_book = @book_before_win else progress.book

task keep_win {
  run while game.round.is_won() and not game.is_sent
  restart on game.circle.id, game.words

  @book_before_win = progress.book
  on_exit(() => { @book_before_win = none })
  progress.record(game.round)
  await until game.shows_fortune
}

// No job is ever spelled on the slate and missing from the book, so nothing done next can lose it.
tested claim if game.round.is_won() and not game.is_sent {
  if game.round.chant.is_own() {
    progress.book.find_own(game.circle.id, game.goal) is not none
  } else {
    progress.book.find(game.circle.id, game.goal) is not none
  }
}
