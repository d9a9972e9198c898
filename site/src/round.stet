// One go at a circle: the chant so far, the job that it's aiming for, and how many of its beats
// have been heard.
import unicode
import ./beats { Beat, beats_of, letters_in, shared_beats, shared_words }
import ./book { Book, Fortune }
import ./chant { Chant, fits, is_chant, tile_for, with_moved, with_rewritten }
import ./circles { Circle, playground }
import ./draft { Draft }
import ./puzzle { Job, Puzzle, ring_after, spelled }
import ./rule
import ./word { Refusal, are_same, fault_in }

pub type Round {
  pub readonly circle: Circle,
  pub readonly chant: Chant,
  pub readonly goal: Text,  // The job that was last chosen or spelled, or else the circle's first.
  heard: Size = 0,
  pub readonly is_encore: Bool = false,  // Whether a winning chant is being sung again.
  pub readonly is_sent: Bool = false,  // Whether it's someone else's win, which can only be heard.
}
  claim if @is_sent { @circle.puzzle.is_job(@chant.words) }
  claim @chant.tray == @circle.puzzle.tray
  // Every word has a letter left to knock out.
  claim @chant.words.size <= @circle.puzzle.letters.size
  // A chant is over as soon as it spells a job, so no word follows one.
  claim every count in 0..@chant.words.size { not @circle.puzzle.is_job(@chant.words[..count]) }
  claim @heard <= letters_in(@chant.words)
  claim @circle.puzzle.has_job(@goal)
  // The fortune that's told, and written in the book, is the job that was spelled.
  claim if @circle.puzzle.is_job(@chant.words) {
    rule.spells(@circle.puzzle.letters, @chant.words, @goal)
  }

pub fn Round.new(take circle: Circle) -> Round {
  claim result.circle == circle and result.chant.words.is_empty() and not result.is_sent
  claim result.goal == circle.puzzle.jobs[0].name

  chant = Chant(circle.puzzle.tray)
  goal = copy circle.puzzle.jobs[0].name
  Round { circle, chant, goal }
}

// Words from a link are taken all or not at all, and only if they could have won in this circle.
pub fn Round.sent(take circle: Circle, words: [Text]) -> Round? {
  claim (result is not none) == (could_pick(circle.puzzle, words) and circle.puzzle.is_job(words))
  claim if result is some(round) {
    round.is_sent and round.circle == circle and round.chant.words == words and round.heard == 0
  }

  if words.size > circle.puzzle.letters.size { return none }
  chant = try Chant.of(copy circle.puzzle.tray, words)
  if circle.puzzle.words_to_end(words) < words.size { return none }
  goal = try circle.puzzle.job_spelled_by(words)
  Round { circle, chant, goal, is_sent: true }
}

// Nothing calls this, but game.count_beat's claim about the beat that's sung needs it. That claim
// reads the page's round, so the prover has to be shown a Round that keeps the type's claims.
pub spec fn first_round() -> Round { Round(playground[0]) }

// A finished chant is in the book, so its draft has only its goal.
pub fn Round.draft(self) -> Draft {
  claim result.goal == @goal
  claim if @circle.puzzle.is_job(@chant.words) {
    result.words.is_empty() and result.heard == 0
  } else {
    result.words == @chant.words and result.heard == @heard
  }

  if @is_won() { return Draft { words: [], goal: @goal, heard: 0 } }
  Draft { words: @chant.words, goal: @goal, heard: @heard }
}

// A saved draft may have been edited by hand, so its words are added by the usual rules.
pub fn Round.resume(take circle: Circle, draft: Draft) -> Round {
  claim result.circle == circle and not result.is_sent
  claim if circle.puzzle.has_job(draft.goal) and not result.is_won() { result.goal == draft.goal }

  // Words that could have been picked or written in this circle all come back.
  claim if could_pick(circle.puzzle, draft.words) { result.chant.words == draft.words }

  // No beat is taken as heard that wasn't.
  spec kept = result.chant.words[..shared_words(result.chant.words, draft.words)]
  claim result.heard == min(draft.heard, letters_in(kept))

  var round = Round(circle)
  if round.circle.puzzle.has_job(draft.goal) { round.set_goal(draft.goal) }
  for word in draft.words { round.add(word) }

  round.heard = min(draft.heard, shared_beats(round.chant.words, draft.words))
  round
}

spec fn could_pick(puzzle: Puzzle, words: [Text]) -> Bool {
  is_chant(puzzle.tray, words)
    and words.size <= puzzle.letters.size
    and every count in 0..words.size { not puzzle.is_job(words[..count]) }
}

// An unfinished chant comes back whole, with its goal, and none of it has to be counted again.
pub proof fn comes_back_whole(round: Round) {
  require not round.is_won()

  claim if Round.resume(round.circle, round.draft()) returns resumed {
    resumed.chant.words == round.chant.words
      and resumed.goal == round.goal
      and resumed.heard == round.heard
  }
}

pub fn Round.spelling(self) -> Text {
  claim rule.spells(@circle.puzzle.letters, @chant.words, result)

  spelled(@circle.puzzle.letters, @chant.words)
}

pub fn Round.is_won(self) -> Bool {
  claim result == @circle.puzzle.is_job(@chant.words)

  @circle.puzzle.spells_job(@chant.words)
}

// Whether the chant has a word that's in neither the tray nor the book, and so is nowhere else.
pub fn Round.has_words_to_lose(self) -> Bool {
  claim result
    == (not @circle.puzzle.is_job(@chant.words)
      and any word in @chant.words { not @circle.puzzle.tray.has(word) })

  @chant.is_own() and not @is_won()
}

// The goal's job, which has its known chant.
pub fn Round.goal_job(self) -> Job {
  claim @circle.puzzle.jobs.has(result) and result.name == @goal

  @circle.puzzle.job_named(@goal) else panic("the goal is one of the circle's jobs")
}

// What's told, and written in the book, once the chant is won.
pub fn Round.fortune(self) -> Fortune {
  claim result.circle == @circle.id and result.job == @goal and result.words == @chant.words

  // Only a chant that's wholly from the tray is written as one, or has a star.
  spec is_from_tray = every word in @chant.words { @circle.puzzle.tray.has(word) }
  claim result.is_own == not is_from_tray
  claim is_from_tray or not result.has_star()

  Fortune { circle: @circle.id, job: @goal, words: @chant.words, is_own: @chant.is_own() }
}

// A sent chant is the sender's win, so it never changes the book of whoever opens it.
pub fn Round.write_in(self, edit book: Book) {
  claim if @is_sent { identical(book, old book) }

  if not @is_sent { book.write(@fortune()) }
}

// How many of the chant's words knock out the goal's letters, before the first that doesn't.
pub fn Round.words_on_track(self) -> Size {
  // So the rest are the fewest that can be taken back to leave the start of the goal.
  spec letters = @spelling().bytes
  claim every kept in 0..=letters.size {
    letters[..kept].is_prefix_of(@goal.bytes) == (kept <= result)
  }

  shared_letters(@goal, @spelling())
}

fn shared_letters(a: Str, b: Str) -> Size {
  claim result <= min(a.size, b.size) and a.bytes[..result] == b.bytes[..result]
  claim result == min(a.size, b.size) or a[result] != b[result]

  shorter = min(a.size, b.size)
  for at in 0..shorter {
    if a[at] != b[at] { return at }
  }

  shorter
}

// Aims for a job. A finished chant is rubbed out, since the book has it.
pub fn Round.set_goal(edit self, job: Str) {
  require @circle.puzzle.has_job(job) and not @is_sent
  claim @goal == job

  // An unfinished chant loses no word, and isn't counted again.
  claim if (old self).is_won() {
    @is_edit_of(old self, [])
  } else {
    @keeps_chant_of(old self) and @heard == old @heard
  }

  // An empty name would be the start of every other, so a chant that's rubbed out spells no job.
  prove every other in @circle.puzzle.jobs { not other.name.is_empty() }
  prove not @circle.puzzle.is_job([])

  if @is_won() { @clear() }
  @goal = job
}

pub fn Round.has_room(self) -> Bool {
  @chant.words.size < @circle.puzzle.letters.size and not @is_won()
}

pub fn Round.add(edit self, word: Text) {
  spec words = old @chant.words
  spec is_over = words.size == old @circle.puzzle.letters.size or (old @circle.puzzle).is_job(words)
  claim @chant.words
    == if is_over or not fits(@chant.tray, words, words.size, word) {
      words
    } else {
      words + [word]
    }

  claim identical(@circle, old @circle) and @heard == old @heard and @keeps_goal_of(old self)
  claim @is_sent == old @is_sent

  if not @has_room() { return }
  _ = @chant.add(word)
  @goal = @circle.puzzle.job_spelled_by(@chant.words) else @goal
}

pub fn Round.rewrite(edit self, at: Size, word: Text) {
  require at < @chant.words.size
  claim @is_edit_of(old self, with_rewritten(@chant.tray, old @chant.words, at, word))
  claim @keeps_goal_of(old self)

  var chant = copy @chant
  chant.rewrite(at, word)
  @change_to(chant)
}

// The word that some typing would put at `at`, which is the chant's size if it's to be added.
pub fn Round.word_for(self, typed: Str, at: Size) -> Text {
  // It's refused only if it isn't a word, is elsewhere in the chant, or has no room.
  spec written = unicode.trim(typed)
  spec is_elsewhere = any i, other in @chant.words { i != at and are_same(other, written) }
  claim succeeds
    == (fault_in(written) is none and not is_elsewhere and (at < @chant.words.size or @has_room()))

  // It's then a word that the chant takes: the tile if there is one, or else just what was written.
  claim if succeeds {
    fits(@chant.tray, @chant.words, at, result) and are_same(result, written)
  }

  claim if succeeds { @chant.tray.has(result) or result == written }

  if at >= @chant.words.size and not @has_room() { fail Refusal.no_room }
  trimmed = unicode.trim(typed)
  if fault_in(trimmed) is some(fault) { fail fault }
  word = tile_for(@chant.tray, trimmed) else Text(trimmed)
  if not @chant.can_put(at, word) { fail Refusal.repeated }
  word
}

// The letter that would fall if this word came after the chant's first `at`.
pub fn Round.letter_for(self, word: Text, at: Size) -> Char {
  spec letters = @circle.puzzle.letters
  require at <= @chant.words.size
  claim rule.knocked_out(letters.size, @chant.words[..at] + [word]).last() is some(place)
    and result == letters[place]

  ring = ring_after(@circle.puzzle.letters.size, @chant.words[..at] + [word])
  @circle.puzzle.letters[ring.out.last() else panic("a word knocks a letter out")]
}

pub fn Round.remove(edit self, word: Text) {
  claim @is_edit_of(old self, (old @chant.words).filter(other => other != word))
  claim @keeps_goal_of(old self)

  var chant = copy @chant
  chant.remove(word)
  @change_to(chant)
}

pub fn Round.move(edit self, word: Text, to: Size) {
  claim @is_edit_of(old self, with_moved(old @chant.words, word, to)) and @keeps_goal_of(old self)

  var chant = copy @chant
  chant.move(word, to)
  @change_to(chant)
}

pub fn Round.take_back(edit self) {
  claim @is_sent or @chant.words == (old @chant.words)[..max(0, old @chant.words.size - 1)]
  claim @is_edit_of(old self, @chant.words) and @keeps_goal_of(old self)

  last = copy (@chant.words.last() else return)
  @remove(last)
}

pub fn Round.clear(edit self) {
  claim @is_edit_of(old self, []) and @keeps_goal_of(old self)

  @change_to(Chant(@circle.puzzle.tray))
}

// The chant is now `words`, or as many of them as spell a job. What was heard of the words before
// the first change stays heard, and every beat from there on has still to be heard. But no edit
// changes a sent chant.
pub spec fn Round.is_edit_of(self, earlier: Round, words: [Text]) -> Bool {
  if earlier.is_sent { return identical(self, earlier) }
  unchanged = @chant.words[..shared_words(earlier.chant.words, @chant.words)]
  identical(@circle, earlier.circle)
    and not @is_sent
    and @chant.words.is_prefix_of(words)
    and (@chant.words == words or @circle.puzzle.is_job(@chant.words))
    and @heard == min(earlier.heard, letters_in(unchanged))
}

fn Round.change_to(edit self, take chant: Chant) {
  proved require chant.tray == @chant.tray and chant.words.size <= @chant.words.size
  claim @is_edit_of(old self, old chant.words) and @keeps_goal_of(old self)

  if @is_sent { return }
  chant.truncate(@circle.puzzle.words_to_end(chant.words))
  @heard = min(@heard, shared_beats(@chant.words, chant.words))
  @goal = @circle.puzzle.job_spelled_by(chant.words) else @goal
  @chant = chant
  @is_encore = false
}

spec fn Round.sings(self, beat: Beat, at: Int) -> Bool {
  beat.is_sung_at(at, @circle.puzzle.letters.size, @chant.words)
}

fn Round.beats(self) -> List<Beat> { beats_of(@circle.puzzle.letters.size, @chant.words) }

pub fn Round.heard_beats(self) -> List<Beat> {
  claim result.size == @heard and every at, beat in result { @sings(beat, at) }

  var beats = @beats()
  beats.truncate(@heard)
  beats
}

pub fn Round.next_beat(self) -> Beat? {
  claim if result is some(beat) { @sings(beat, @heard) }
  claim (result is none) == (@heard == letters_in(@chant.words))

  @beats().get(@heard)
}

pub fn Round.hear_beat(edit self) {
  claim @heard == min(old @heard + 1, letters_in(@chant.words)) and @keeps_chant_of(old self)
  claim @keeps_goal_of(old self)

  if @next_beat() is not none { @heard += 1 }
}

pub fn Round.rewind(edit self) {
  claim @heard == 0 and @keeps_chant_of(old self) and @keeps_goal_of(old self)

  @heard = 0
  @is_encore = @is_won()
}

pub fn Round.skip_ahead(edit self) {
  claim @heard == letters_in(@chant.words)
    and @keeps_chant_of(old self)
    and @keeps_goal_of(old self)

  @heard = @beats().size
}

spec fn Round.keeps_chant_of(self, earlier: Round) -> Bool {
  identical(@circle, earlier.circle)
    and identical(@chant, earlier.chant)
    and @is_sent == earlier.is_sent
}

// The goal is what it was, unless the chant spells a job, which is then the goal.
spec fn Round.keeps_goal_of(self, earlier: Round) -> Bool {
  @goal == earlier.goal or @circle.puzzle.is_job(@chant.words)
}
