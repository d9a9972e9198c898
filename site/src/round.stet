// One go at a circle: the chant so far, the job that it's aiming for, and how many of its beats
// have been heard.
import ./beats { Beat, beats_of, shared_beats }
import ./chant { Chant }
import ./circles { Circle }
import ./puzzle { Job, spelled }

pub type Round {
  pub readonly circle: Circle,
  pub readonly chant: Chant,
  wanted: Text,
  heard: Size = 0,
  pub readonly is_encore: Bool = false,  // Whether a winning chant is being sung again.
}
  claim @chant.tray == @circle.puzzle.tray
  // Every word has a letter left to knock out.
  claim @chant.words.size <= @circle.puzzle.letters.size
  // A chant is over as soon as it spells a job, so no word follows one.
  claim every count in 0..@chant.words.size { not @circle.puzzle.is_job(@chant.words[..count]) }

pub fn Round.new(take circle: Circle) -> Round {
  chant = Chant(circle.puzzle.tray)
  wanted = copy circle.puzzle.jobs[0].name
  Round { circle, chant, wanted }
}

pub fn Round.spelling(self) -> Text { spelled(@circle.puzzle.letters, @chant.words) }

pub fn Round.is_won(self) -> Bool { @circle.puzzle.spells_job(@chant.words) }

// The job that the chant gets furthest into. Of several, it's the one that the player asked for.
pub fn Round.goal(self) -> Job {
  spelling = @spelling()
  @circle.puzzle.jobs.min_by(job => (-shared_letters(job.name, spelling), job.name != @wanted))
    else panic("a puzzle has jobs")
}

// How many of the chant's words knock out the goal's letters, before the first that doesn't.
pub fn Round.words_on_track(self) -> Size { shared_letters(@goal().name, @spelling()) }

fn shared_letters(a: Str, b: Str) -> Size {
  shorter = min(a.size, b.size)
  for at in 0..shorter {
    if a[at] != b[at] { return at }
  }

  shorter
}

// Aims for a job. The chant is rubbed out if it's finished, or was aimed elsewhere and can't lead
// here.
pub fn Round.want(edit self, job: Str) {
  leads_elsewhere = job != @goal().name and not job.starts_with(@spelling())
  if leads_elsewhere or @is_won() { @clear() }
  @wanted = job
}

pub fn Round.has_room(self) -> Bool {
  @chant.words.size < @circle.puzzle.letters.size and not @is_won()
}

pub fn Round.add(edit self, word: Text) {
  if @has_room() { _ = @chant.add(word) }
}

pub fn Round.remove(edit self, word: Text) {
  var chant = copy @chant
  chant.remove(word)
  @change_to(chant)
}

pub fn Round.move(edit self, word: Text, to: Size) {
  var chant = copy @chant
  chant.move(word, to)
  @change_to(chant)
}

pub fn Round.take_back(edit self) {
  last = copy (@chant.words.last() else return)
  @remove(last)
}

pub fn Round.clear(edit self) { @change_to(Chant(@circle.puzzle.tray)) }

// If the new chant spells a job partway through, it ends there. The count goes back to the first
// word that's different, unless it hasn't got that far yet.
fn Round.change_to(edit self, take chant: Chant) {
  proved require chant.tray == @chant.tray and chant.words.size <= @chant.words.size

  chant.truncate(@circle.puzzle.words_to_end(chant.words))
  @heard = min(@heard, shared_beats(@chant.words, chant.words))
  @chant = chant
  @is_encore = false
}

fn Round.beats(self) -> List<Beat> { beats_of(@circle.puzzle.letters.size, @chant.words) }

pub fn Round.heard_beats(self) -> List<Beat> {
  var beats = @beats()
  beats.truncate(@heard)
  beats
}

pub fn Round.next_beat(self) -> Beat? { @beats().get(@heard) }

pub fn Round.hear_beat(edit self) {
  if @next_beat() is not none { @heard += 1 }
}

pub fn Round.rewind(edit self) {
  @heard = 0
  @is_encore = @is_won()
}

pub fn Round.skip_ahead(edit self) { @heard = @beats().size }
