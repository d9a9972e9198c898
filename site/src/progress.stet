// What's saved in this browser: the chant book, and each circle's unfinished chant.
import storage
import ./book { Book, Fortune }
import ./round { Draft }

live saved = storage.slot("chant-book", Book {})
pub live book = @saved.value

pub fn record(fortune: Fortune) { @saved.change(it => it.write(fortune)) }

// A draft is saved on every beat, which is too often for a notice. The book's says if saving fails.
live drafts = storage.slot("drafts", Map<Text, Draft>(), shows_notice: false)

pub fn draft_for(circle: Str) -> Draft? { @drafts.value.get(circle) }

pub fn set_draft(circle: Str, draft: Draft?) {
  if draft == draft_for(circle) { return }
  @drafts.change(all => {
    if draft is some(it) { all[circle] = it } else { _ = all.swap_remove(circle) }
  })
}
