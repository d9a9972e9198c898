// What's saved in this browser: the chant book, and each circle's goal and unfinished chant.
// saving.stet says when each is written.
import storage
import ./book { Book }
import ./draft { Count, Draft }
import ./round { Round }

live saved = storage.slot("chant-book", Book {})
pub live book = @saved.value

pub fn record(round: Round) { @saved.change(it => round.write_in(edit it)) }

// These are saved too often for a notice. The book's says if saving fails.
live drafts = storage.slot("drafts", Map<Text, Draft>(), shows_notice: false)
live counts = storage.slot("chant-counts", Map<Text, Count>(), shows_notice: false)

pub fn draft_for(circle: Str) -> Draft? {
  draft = try @drafts.value.get(circle)
  if @counts.value.get(circle) is some(count) { draft.with_count(count) } else { draft }
}

pub fn has_unfinished_chant(circle: Str) -> Bool {
  draft_for(circle) is some(draft) and not draft.words.is_empty()
}

pub fn set_draft(circle: Str, draft: Draft) {
  @drafts.change(all => { all[circle] = draft })
}

// An older tab may be counting words that have since been replaced, and that isn't worth keeping.
pub fn set_count(circle: Str, words: List<Text>, heard: Size) {
  if draft_for(circle) is some(draft) and draft.words == words and draft.heard != heard {
    @counts.change(all => { all[circle] = Count { words, heard } })
  }
}

pub fn set_goal(circle: Str, job: Text) {
  if draft_for(circle)?.goal == job { return }
  @drafts.change(all => {
    all.get_or_insert(circle, Draft { words: [], goal: job, heard: 0 }).goal = job
  })
}
