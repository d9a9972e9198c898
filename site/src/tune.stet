// The singsong that a chant is sung to.
//
// It skips along in long and short beats, two to each turn of the rope. Every word is laid out
// backward from its last letter, so that the knock-out lands as the rope slaps the ground.
import ./beats { Beat }

// A turn of the rope takes three ticks. skippers.css turns it at the same speed.
const tick = 140ms

// The notes of the pentatonic scale, by how far they are above its home note.
pub table Pitch | semitones: Int {
  doh           | 0
  re            | 2
  mi            | 4
  sol           | 7
  la            | 9
}

// Words take turns to call and to answer, on the three notes of every playground's "na-na na-na
// na". Each list runs backward from the note before the word's last.
const call: List<Pitch> = [:la, :sol, :mi, :sol, :sol, :mi]
const answer: List<Pitch> = [:re, :mi, :mi, :sol, :la, :sol]

pub fn has_slap(beat: Beat) -> Bool { beat.after % 2 == 0 }

// The time from the beat before, which leaves a rest ahead of a word that begins with a slap.
pub fn wait_before(beat: Beat) -> Duration {
  if not has_slap(beat) { return tick * 2 }
  if beat.before == 0 { tick * 3 } else { tick }
}

// A rhyming word comes home to doh, so two rhymes end alike, while a filler is left hanging.
pub fn pitch_of(beat: Beat, is_rhyme: Bool) -> Pitch {
  is_call = beat.word % 2 == 0
  if beat.knocks_out() {
    return if is_rhyme { :doh } else if is_call { :mi } else { :sol }
  }

  if is_call { call[(beat.after - 1) % call.size] } else { answer[(beat.after - 1) % answer.size] }
}
