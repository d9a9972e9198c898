// The game's state, and all that changes it.
import ./circles { playground }
import ./puzzle { fallen, ring_after }
import ./round { Round }

pub var round = Round(playground[0])

pub live circle = @round.circle
pub live words = @round.chant.words
pub live goal = @round.goal().name
pub live has_room = @round.has_room()
pub live words_on_track = @round.words_on_track()
pub live ring = ring_after(@circle.puzzle.letters.size, @words)
pub live fallen_letters = fallen(@circle.puzzle.letters, @ring)

pub fn is_hidden(job: Str) -> Bool { @circle.mystery == job and @fallen_letters != job }

pub fn want(job: Str) { @round.want(job) }
pub fn add(word: Text) { @round.add(word) }
pub fn take_back() { @round.take_back() }
pub fn clear() { @round.clear() }
