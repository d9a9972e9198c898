// What's saved in this browser: the chant book, and each circle's goal and unfinished chant.
import storage
import ./book { Book }
import ./round { Draft, Round }

live saved = storage.slot("chant-book", Book {})
pub live book = @saved.value

pub fn record(round: Round) { @saved.change(it => round.write_in(edit it)) }

// A draft is saved on every beat, which is too often for a notice. The book's says if saving fails.
live drafts = storage.slot("drafts", Map<Text, Draft>(), shows_notice: false)

pub fn draft_for(circle: Str) -> Draft? { @drafts.value.get(circle) }

pub fn has_unfinished_chant(circle: Str) -> Bool {
  draft_for(circle) is some(draft) and not draft.words.is_empty()
}

pub fn set_draft(circle: Str, draft: Draft) {
  if draft_for(circle) != draft {
    @drafts.change(all => { all[circle] = draft })
  }
}

pub fn set_goal(circle: Str, job: Text) {
  if draft_for(circle)?.wanted == job { return }
  @drafts.change(all => {
    all.get_or_insert(circle, Draft { words: [], wanted: job, heard: 0 }).wanted = job
  })
}
