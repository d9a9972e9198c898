// The game's state, and all that changes it.
import ./circles { playground }
import ./puzzle { fallen, ring_after }
import ./round { Round }
import ./tune

pub var round = Round(playground[0])

pub live circle = @round.circle
pub live words = @round.chant.words
pub live goal = @round.goal().name
pub live has_room = @round.has_room()
pub live words_on_track = @round.words_on_track()

// The circle shows only what has been counted aloud, which may lag behind the words.
pub live heard = @round.heard_beats()
pub live next_beat = @round.next_beat()
pub live is_counting = @next_beat is not none
live words_counted = @heard.count(beat => beat.knocks_out())
pub live ring = ring_after(@circle.puzzle.letters.size, @words[..@words_counted])
pub live fallen_letters = fallen(@circle.puzzle.letters, @ring)
pub live is_foretold = not @is_counting and @round.is_won()

pub fn is_hidden(job: Str) -> Bool { @circle.mystery == job and @fallen_letters != job }

pub fn want(job: Str) { @round.want(job) }
pub fn add(word: Text) { @round.add(word) }
pub fn take_back() { @round.take_back() }
pub fn clear() { @round.clear() }

pub fn sing_or_skip() {
  if @is_counting { @round.skip_ahead() } else { @round.rewind() }
}

task count_aloud {
  run while @is_counting

  var due = Clock.monotonic()
  loop {
    beat = @round.next_beat() else return

    // Going by when the last beat was due keeps the rope steady, even if a timer is a little late.
    // One that's very late starts the rhythm afresh, so that beats never pile up.
    if Clock.monotonic() - due > 50ms { due = Clock.monotonic() }
    due += tune.wait_before(beat)
    await sleep(due - Clock.monotonic())

    // The chant may have been changed meanwhile.
    if @round.next_beat() == beat { @round.hear_beat() }
  }
}
