// Finds a way on from the player's chant, which needn't be the way that the known chant goes.
import ./puzzle { Job, ring_after }
import ./rhyme { Rhyme, ends_on_rhyme, rhyme_of }
import ./round { Round }
import ./rule
import ./word { length_of }

pub type Hint =
  | add(word: Text)
  | write(length: Size)
  | take_back(count: Size)
  | take_back_for_star(count: Size)

// A job such as AAAAAAAB has billions of chants to try, so a search gives up after this many. Real
// jobs need a few hundred, and BOOKKEEPER has been seen to need 3,500.
const most_tries = 5000

// A tray chant's hint keeps as many of its words as can still win. If that win has no rhyme, and
// the player is after the gold star, it keeps only as many as can win with one.
pub fn hint_for(round: Round, wants_star: Bool) -> Hint? {
  // Unless it says that it's for the star, a hint takes back no word that the search can go on
  // from.
  claim if result is some(:take_back_for_star(_)) { wants_star and not round.chant.is_own() }
  claim if result is some(:take_back(count)) and not round.chant.is_own() {
    every kept in 0..=round.chant.words.size {
      kept + count <= round.chant.words.size or not can_go_on(round, kept)
    }
  }

  if round.is_won() { return none }
  if round.chant.is_own() { return own_hint(round) }
  size = round.chant.words.size
  (kept, win) = try nearest_win(round)
  if wants_star and not ends_on_rhyme(win) {
    return :take_back_for_star(size - try kept_for_rhyme(round, kept))
  }

  if kept == size { :add(win[kept]) } else { :take_back(size - kept) }
}

// Whether the search can finish the chant from its first `kept` words, with or without a rhyme.
spec fn can_go_on(round: Round, kept: Size) -> Bool {
  kept <= min(round.words_on_track(), round.chant.words.size)
    and finish(round.circle.puzzle.letters, round.goal_job(), round.chant.words[..kept]) is not none
}

// The most words that can be kept, and a winning chant that begins with them.
fn nearest_win(round: Round) -> (Size, List<Text>)? {
  (letters, job, words) = (round.circle.puzzle.letters, round.goal_job(), round.chant.words)
  for kept in reverse 0..=min(round.words_on_track(), words.size) {
    if finish(letters, job, words[..kept]) is some(win) { return (kept, win) }
  }

  none
}

// The most words that can be kept for a win that rhymes, given that `too_many` leads to none.
fn kept_for_rhyme(round: Round, too_many: Size) -> Size? {
  (letters, job, words) = (round.circle.puzzle.letters, round.goal_job(), round.chant.words)
  for kept in reverse 0..too_many {
    if finish_on_rhyme(letters, job, words[..kept]) is not none { return kept }
  }

  none
}

// A player who writes their own words can have any length, so there's nothing to search for.
fn own_hint(round: Round) -> Hint {
  (letters, words) = (round.circle.puzzle.letters, round.chant.words)
  if round.words_on_track() < words.size { return :take_back(words.size - round.words_on_track()) }
  :write(shortest_length(letters, words, Char(round.goal[words.size])))
}

fn shortest_length(letters: [Char], words: [Text], letter: Char) -> Size {
  spec line = rule.in_line(letters.size, rule.knocked_out(letters.size, words))
  claim 1 <= result <= line.size and letters[rule.counted(line, result - 1)] == letter
  claim every shorter in 1..result { letters[rule.counted(line, shorter - 1)] != letter }

  before = ring_after(letters.size, words).standing().find_where(place => letters[place] == letter)
    else panic("a circle has all of a job's letters")
  before + 1
}

// Whether a tray chant is right so far, but no word that's left can knock out the next letter.
pub fn is_dead_end(round: Round) -> Bool {
  claim not (result and round.chant.is_own())

  words = round.chant.words
  not round.chant.is_own()
    and round.words_on_track() == words.size
    and not round.is_won()
    and next_words(round.circle.puzzle.letters, round.goal_job(), words).is_empty()
}

// A whole chant for the job that begins with `start`, and a rhyming one if that can be found.
fn finish(letters: [Char], job: Job, start: [Text]) -> List<Text>? {
  if finish_on_rhyme(letters, job, start) is some(rhyming) { return rhyming }
  var tries = 0
  search(letters, job, start, false, edit tries)
}

// Every job's known chant rhymes, so that one needs no search.
fn finish_on_rhyme(letters: [Char], job: Job, start: [Text]) -> List<Text>? {
  if job.known.words.starts_with(start) { return job.known.words }
  var tries = 0
  search(letters, job, start, true, edit tries)
}

fn search(
  letters: [Char],
  job: Job,
  start: [Text],
  must_rhyme: Bool,
  edit tries: Int,
) -> List<Text>? {
  tries += 1
  if tries > most_tries { return none }
  if start.size >= job.name.size {
    if must_rhyme and not ends_on_rhyme(start) { return none }
    return start
  }

  // Words of the same length and rhyme are alike to the search, so it tries only one of them.
  var tried = Set<(Int, Rhyme?)>()
  for word in next_words(letters, job, start) {
    if not tried.add((length_of(word), if must_rhyme { rhyme_of(word) } else { none })) { continue }
    if search(letters, job, start + [word], must_rhyme, edit tries) is some(whole) { return whole }
  }

  none
}

spec fn fells_next(letters: [Char], job: Job, start: [Text], word: Text) -> Bool {
  out = rule.knocked_out(letters.size, start + [word])
  start.size < job.name.size
    and out.last() is some(place)
    and Int(letters[place]) == Int(job.name[start.size])
}

// The unused words that would knock out the job's next letter.
fn next_words(letters: [Char], job: Job, start: [Text]) -> List<Text> {
  claim every word in result { job.known.tray.has(word) and not start.has(word) }
  claim every word in job.known.tray {
    length_of(word) == 0
      or start.has(word)
      or result.has(word) == fells_next(letters, job, start, word)
  }

  standing = ring_after(letters.size, start).standing()
  letter = Char(job.name[start.size])
  job.known.tray.filter(word => {
    not start.has(word) and letters[standing[(length_of(word) - 1) % standing.size]] == letter
  })
}
