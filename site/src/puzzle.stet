// A puzzle is a circle of letters, a tray of words, and the jobs that they can spell.
import ./chant { Chant }
import ./ring { Ring }
import ./rule
import ./word { length_of }

// `known` is one chant that spells the job. There may be others.
pub data Job { name: Text, known: Chant }

pub type Puzzle {
  pub readonly letters: List<Char>,
  pub readonly tray: List<Text>,
  pub readonly jobs: List<Job>,
}
  // Every circle has a known chant, from its own tray, for at least two different jobs.
  claim @jobs.size >= 2
  claim are_known(@letters, @tray, @jobs)
  claim every later in 0..@jobs.size {
    every earlier in 0..later { @jobs[earlier].name != @jobs[later].name }
  }
  claim are_apart(@jobs)

spec fn are_known(letters: [Char], tray: [Text], jobs: [Job]) -> Bool {
  every job in jobs {
    job.known.tray == tray
      and not job.known.is_own()
      and rule.spells(letters, job.known.words, job.name)
  }
}

// No job is the start of another, which could then never be finished.
spec fn are_apart(jobs: [Job]) -> Bool {
  every i, job in jobs {
    every j, other in jobs { i == j or not job.name.bytes.is_prefix_of(other.name.bytes) }
  }
}

// This is none unless there are two or more jobs, and each one's chant really spells it.
pub fn Puzzle.of(take letters: List<Char>, take tray: List<Text>, take jobs: List<Job>) -> Puzzle? {
  claim (result is not none)
    == (jobs.size >= 2 and are_known(letters, tray, jobs) and are_apart(jobs))
  claim if result is some(it) {
    it.letters == letters and it.tray == tray and it.jobs == jobs
  }

  if jobs.size < 2 { return none }
  for job in jobs {
    if job.known.tray != tray or job.known.is_own() { return none }
    if not spells(letters, job.known.words, job.name) { return none }
  }

  for later in 0..jobs.size {
    for earlier in 0..later {
      if names_clash(jobs[earlier].name, jobs[later].name) { return none }
    }
  }

  Puzzle { letters, tray, jobs }
}

// Takes each job's name and words. The tray is all of those words.
pub fn Puzzle.from_chants(take letters: List<Char>, chants: [(Text, List<Text>)]) -> Puzzle? {
  claim if result is some(it) {
    it.letters == letters and it.jobs.map(job => (job.name, job.known.words)) == chants
  }

  var tray = List<Text>()
  for word in chants.flat_map(((_, words)) => words) {
    if not tray.has(word) { tray.push(word) }
  }

  var jobs = List<Job>()
  for (name, words) in chants {
    jobs.push(Job { name, known: try Chant.of(copy tray, words) })
  }

  Puzzle.of(letters, tray, jobs)
}

// A chant is over as soon as it spells a job, so VET would stop anyone from becoming a VETERAN.
pub fn names_clash(a: Str, b: Str) -> Bool { a.starts_with(b) or b.starts_with(a) }

// The ring that's left when each of these words has knocked a place out.
pub fn ring_after(size: Size, words: [Text]) -> Ring {
  claim result.size == size and result.out == rule.knocked_out(size, words)

  var ring = Ring(size)
  for at, word in words {
    // The ring follows the rule, a word at a time.
    invariant ring.size == size and ring.out == rule.knocked_out(size, words[..at])

    prove words[..at + 1][..at] == words[..at]  // This is the step that the rule's recursion takes.

    _ = ring.count_out(length_of(word))
  }

  ring
}

// The letters that have fallen out of a ring, in order.
pub fn fallen(letters: [Char], ring: Ring) -> Text {
  require ring.size == letters.size
  claim utf8_chars(result) == ring.out.map(place => Int(letters[place]))

  var text = ""
  for place in ring.out { text.push_char(letters[place]) }

  text
}

pub fn spelled(letters: [Char], words: [Text]) -> Text {
  claim rule.spells(letters, words, result)

  fallen(letters, ring_after(letters.size, words))
}

fn spells(letters: [Char], words: [Text], job: Str) -> Bool {
  claim result == rule.spells(letters, words, job)

  spelling = spelled(letters, words)
  proof utf8_back(spelling, job)
  spelling == job
}

pub fn chars_of(text: Str) -> List<Char> { text.chars.list() }

pub fn Puzzle.job_named(self, name: Str) -> Job? { @jobs.first_where(job => job.name == name) }

pub fn Puzzle.has_job(self, name: Str) -> Bool { @jobs.any(job => job.name == name) }

pub spec fn Puzzle.is_job(self, words: [Text]) -> Bool {
  any job in @jobs { rule.spells(@letters, words, job.name) }
}

pub fn Puzzle.job_spelled_by(self, words: [Text]) -> Text? {
  claim (result is not none) == @is_job(words)
  claim if result is some(name) { @has_job(name) and rule.spells(@letters, words, name) }

  spelling = spelled(@letters, words)
  prove every job in @jobs {
    (job.name == spelling) == rule.spells(@letters, words, job.name)
  } by {
    utf8_back(spelling, job.name)
  }

  if @has_job(spelling) { spelling } else { none }
}

pub fn Puzzle.spells_job(self, words: [Text]) -> Bool {
  claim result == @is_job(words)

  @job_spelled_by(words) is not none
}

// How many of these words are sung: all of them, unless a job is spelled on the way.
pub fn Puzzle.words_to_end(self, words: [Text]) -> Size {
  claim result <= words.size
  claim result == words.size or @is_job(words[..result])
  claim every count in 0..result { not @is_job(words[..count]) }

  for count in 0..words.size {
    if @spells_job(words[..count]) { return count }
  }

  words.size
}
