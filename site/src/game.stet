// The round that's being played, what the page shows of it, and every move that changes it.
import ./address
import ./book { Fortune }
import ./circles { Circle, playground }
import ./homemade { circle_from_id }
import ./music
import ./progress
import ./puzzle { fallen, ring_after }
import ./round { Round }
import ./saving

pub var round = address.sent_round() else round_for(address.opening_circle())

// A browser makes no sound until something is pressed, so a sent chant waits for that.
var has_pressed = false
pub live is_sent = @round.is_sent
pub live awaits_press = @is_sent and not @has_pressed

pub live circle = @round.circle
pub live square = playground.find_where(it => it.id == @circle.id)
pub live words = @round.chant.words
pub live goal = @round.goal
pub live has_room = @round.has_room()
pub live words_on_track = @round.words_on_track()

// The circle shows only what has been counted aloud, which may lag behind the words.
pub live heard = @round.heard_beats()
pub live next_beat = @round.next_beat()
pub live is_counting = @next_beat is not none and not @awaits_press
live words_counted = @heard.count(beat => beat.knocks_out())
pub live ring = ring_after(@circle.puzzle.letters.size, @words[..@words_counted])
pub live fallen_letters = fallen(@circle.puzzle.letters, @ring)
pub live is_foretold = @next_beat is none and @round.is_won()
pub live shows_fortune = @is_foretold or @round.is_encore
pub live has_star = @round.fortune().has_star() and not @is_sent

pub live jobs_left =
  @circle.puzzle.jobs.map(job => job.name).filter(job => fortune_for(job) is none)

pub fn is_own(word: Text) -> Bool { not @circle.puzzle.tray.has(word) }

pub fn fortune_for(job: Str) -> Fortune? { saving.shown_book.find(@circle.id, job) }

pub fn has_pencil_mark(job: Str) -> Bool { saving.shown_book.find_own(@circle.id, job) is not none }

pub fn is_hidden(job: Str) -> Bool {
  @circle.mystery == job and fortune_for(job) is none and not has_pencil_mark(job)
}

fn round_for(next: Circle) -> Round {
  if progress.draft_for(next.id) is some(draft) { Round.resume(next, draft) } else { Round(next) }
}

pub fn show_saved(next: Circle) { @round = round_for(next) }

// The sent chant leaves the address too, so that neither a reload nor Back brings it back.
pub fn put_away() {
  if not @is_sent { return }
  address.drop_chant()
  show_saved(@circle)
}

pub fn open(next: Circle) {
  if next.id == @circle.id { return }
  put_away()
  address.leave_for(next)
  show_saved(next)
}

pub fn set_goal(job: Str) {
  put_away()
  @round.set_goal(job)
  saving.keep_choice()
}

fn edit_chant(change: fn(edit Round)) {
  before = @round.draft()
  change(edit @round)
  saving.keep_edit(before)
}

pub fn add(word: Text) { edit_chant((edit it) => it.add(word)) }
pub fn rewrite(at: Size, word: Text) { edit_chant((edit it) => it.rewrite(at, word)) }
pub fn remove(word: Text) { edit_chant((edit it) => it.remove(word)) }
pub fn move(word: Text, to: Size) { edit_chant((edit it) => it.move(word, to)) }
pub fn take_back() { edit_chant((edit it) => it.take_back()) }
pub fn clear() { edit_chant((edit it) => it.clear()) }

pub fn replay(fortune: Fortune) {
  open(circle_from_id(fortune.circle) else return)
  put_away()
  edit_chant((edit it) => {
    it.clear()
    for word in fortune.words { it.add(word) }
  })

  @round.rewind()
}

pub fn sing_or_skip() {
  claim never uses Storage.set

  if @awaits_press {
    @has_pressed = true
  } else if @is_counting {
    @round.skip_ahead()
  } else {
    @round.rewind()
  }
}

pub fn count_beat(delay: Duration) {
  claim music.sing.calls.size == 1 and Round.hear_beat.calls.size == 1
  claim before music.sing(_, sung, _) { sung == (old @round).next_beat() }

  beat = @round.next_beat() else panic("there's a beat to count")
  music.sing(@round, beat, delay)
  @round.hear_beat()
}
