// A puzzle is a circle of letters, a tray of words, and the jobs that they can spell.
import ./chant { Chant }
import ./ring { Ring }

// `known` is one chant that spells the job. There may be others.
pub data Job { name: Text, known: Chant }

pub type Puzzle {
  pub readonly letters: List<Char>,
  pub readonly tray: List<Text>,
  pub readonly jobs: List<Job>,
}
  // Every circle has a known chant, from its own tray, for at least two different jobs.
  claim @jobs.size >= 2
  claim every job in @jobs {
    job.known.tray == @tray and spelled(@letters, job.known.words) == job.name
  }
  claim every later in 0..@jobs.size {
    every earlier in 0..later { @jobs[earlier].name != @jobs[later].name }
  }

// This is none unless there are two or more jobs, and each one's chant really spells it.
pub fn Puzzle.of(take letters: List<Char>, take tray: List<Text>, take jobs: List<Job>) -> Puzzle? {
  if jobs.size < 2 { return none }
  if jobs.any(job => job.known.tray != tray or spelled(letters, job.known.words) != job.name) {
    return none
  }

  for later in 0..jobs.size {
    for earlier in 0..later {
      if names_clash(jobs[earlier].name, jobs[later].name) { return none }
    }
  }

  Puzzle { letters, tray, jobs }
}

// Takes each job's name and words. The tray is all of those words.
pub fn Puzzle.from_chants(take letters: List<Char>, chants: [(Text, List<Text>)]) -> Puzzle? {
  var tray = List<Text>()
  for word in chants.flat_map(((_, words)) => words) {
    if not tray.has(word) { tray.push(word) }
  }

  var jobs = List<Job>()
  for (name, words) in chants {
    jobs.push(Job { name, known: try Chant.of(copy tray, words) })
  }

  Puzzle.of(letters, tray, jobs)
}

// A chant is over as soon as it spells a job, so VET would stop anyone from becoming a VETERAN.
pub fn names_clash(a: Str, b: Str) -> Bool { a.starts_with(b) or b.starts_with(a) }

// The ring that's left when each of these words has knocked a place out.
pub fn ring_after(size: Size, words: [Text]) -> Ring {
  var ring = Ring(size)
  for word in words { _ = ring.count_out(word.size) }

  ring
}

// The letters that have fallen out of a ring, in order.
pub fn fallen(letters: [Char], ring: Ring) -> Text {
  var text = ""
  for place in ring.out { text.push_char(letters[place]) }

  text
}

pub fn spelled(letters: [Char], words: [Text]) -> Text {
  fallen(letters, ring_after(letters.size, words))
}

pub fn letters_of(text: Str) -> List<Char> { text.chars.list() }

pub fn Puzzle.job_named(self, name: Str) -> Job? { @jobs.first_where(job => job.name == name) }

pub fn Puzzle.spells_job(self, words: [Text]) -> Bool {
  claim result == any job in @jobs { job.name == spelled(@letters, words) }

  @job_named(spelled(@letters, words)) is not none
}

// How many of these words are sung: all of them, unless a job is spelled on the way.
pub fn Puzzle.words_to_end(self, words: [Text]) -> Size {
  claim result <= words.size
  claim result == words.size or @spells_job(words[..result])
  claim every count in 0..result { not @spells_job(words[..count]) }

  for count in 0..words.size {
    if @spells_job(words[..count]) { return count }
  }

  words.size
}
