// Finds a way on from the player's chant, which needn't be the way that the known chant goes.
import ./puzzle { Job, ring_after }
import ./rhyme { Rhyme, ends_on_rhyme, rhyme_of }
import ./round { Round }
import ./rule
import ./word { length_of }

pub type Hint =
  | add(word: Text)
  | write(length: Size)
  | take_back(count: Size)
  | take_back_for_star(count: Size)

// A job such as AAAAAAAB has billions of chants to try, so a search gives up after this many. Real
// jobs need a few hundred, and BOOKKEEPER has been seen to need 3,500.
const most_tries = 5000

// A rhyming chant is preferred. With `needs_rhyme`, one is worth taking words back for.
pub fn hint_for(round: Round, needs_rhyme: Bool) -> Hint? {
  // Unless it says that it's for the star, a hint takes back no word that the search can go on
  // from.
  claim if result is some(:take_back_for_star(_)) { needs_rhyme and not round.chant.is_own() }
  claim if result is some(:take_back(count)) and not round.chant.is_own() {
    every kept in 0..=round.chant.words.size {
      kept + count <= round.chant.words.size or not can_go_on(round, kept)
    }
  }

  if round.is_won() { return none }
  if round.chant.is_own() { return own_hint(round) }
  (letters, job, words) = (round.circle.puzzle.letters, round.goal_job(), round.chant.words)
  var is_for_star = false
  for kept in reverse 0..=min(round.words_on_track(), words.size) {
    whole = finish(letters, job, words[..kept], is_for_star) else continue
    if needs_rhyme and not ends_on_rhyme(whole) {
      is_for_star = true
      continue
    }

    if kept == words.size { return :add(whole[kept]) }
    count = words.size - kept
    return if is_for_star { :take_back_for_star(count) } else { :take_back(count) }
  }

  none
}

// Whether the search can finish the chant from its first `kept` words, with or without a rhyme.
spec fn can_go_on(round: Round, kept: Size) -> Bool {
  kept <= min(round.words_on_track(), round.chant.words.size)
    and finish(round.circle.puzzle.letters, round.goal_job(), round.chant.words[..kept], false)
      is not none
}

// A player who writes their own words can have any length, so there's nothing to search for.
fn own_hint(round: Round) -> Hint {
  (letters, words) = (round.circle.puzzle.letters, round.chant.words)
  if round.words_on_track() < words.size { return :take_back(words.size - round.words_on_track()) }
  :write(shortest_length(letters, words, Char(round.goal[words.size])))
}

fn shortest_length(letters: [Char], words: [Text], letter: Char) -> Size {
  spec line = rule.in_line(letters.size, rule.knocked_out(letters.size, words))
  claim 1 <= result <= line.size and letters[rule.counted(line, result - 1)] == letter
  claim every shorter in 1..result { letters[rule.counted(line, shorter - 1)] != letter }

  before = ring_after(letters.size, words).standing().find_where(place => letters[place] == letter)
    else panic("a circle has all of a job's letters")
  before + 1
}

// Whether a tray chant is right so far, but no word that's left can knock out the next letter.
pub fn is_dead_end(round: Round) -> Bool {
  claim not (result and round.chant.is_own())

  words = round.chant.words
  not round.chant.is_own()
    and round.words_on_track() == words.size
    and not round.is_won()
    and next_words(round.circle.puzzle.letters, round.goal_job(), words).is_empty()
}

// A whole chant for the job that begins with `start`, and a rhyming one if that can be found.
fn finish(letters: [Char], job: Job, start: [Text], needs_rhyme: Bool) -> List<Text>? {
  if job.known.words.starts_with(start) { return job.known.words }
  var tries = 0
  if search(letters, job, start, true, edit tries) is some(rhyming) { return rhyming }
  if needs_rhyme { return none }
  tries = 0
  search(letters, job, start, false, edit tries)
}

fn search(
  letters: [Char],
  job: Job,
  start: [Text],
  needs_rhyme: Bool,
  edit tries: Int,
) -> List<Text>? {
  tries += 1
  if tries > most_tries { return none }
  if start.size >= job.name.size {
    if needs_rhyme and not ends_on_rhyme(start) { return none }
    return start
  }

  // Words of the same length and rhyme are alike to the search, so it tries only one of them.
  var tried = Set<(Int, Rhyme?)>()
  for word in next_words(letters, job, start) {
    if not tried.add((word.size, if needs_rhyme { rhyme_of(word) } else { none })) { continue }
    if search(letters, job, start + [word], needs_rhyme, edit tries) is some(whole) { return whole }
  }

  none
}

spec fn fells_next(letters: [Char], job: Job, start: [Text], word: Text) -> Bool {
  out = rule.knocked_out(letters.size, start + [word])
  start.size < job.name.size
    and out.last() is some(place)
    and Int(letters[place]) == Int(job.name[start.size])
}

// The unused words that would knock out the job's next letter.
fn next_words(letters: [Char], job: Job, start: [Text]) -> List<Text> {
  claim every word in result { job.known.tray.has(word) and not start.has(word) }
  claim every word in job.known.tray {
    length_of(word) == 0
      or start.has(word)
      or result.has(word) == fells_next(letters, job, start, word)
  }

  standing = ring_after(letters.size, start).standing()
  letter = Char(job.name[start.size])
  job.known.tray.filter(word => {
    not start.has(word) and letters[standing[(length_of(word) - 1) % standing.size]] == letter
  })
}
