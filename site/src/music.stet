// Chooses what to play, and keeps quiet if the player has asked for that.
import storage
import ./beats { Beat }
import ./round { Round }
import ./rhyme { rhyme_among }
import ./speaker { Speaker }
import ./synth { Note, Outcome }
import ./tune

const longest_waking = 3s

live muted = storage.slot("muted", false)
pub live is_muted = @muted.value

pub fn toggle() { @muted.set(not @is_muted) }

// This is a task, since another tab can turn the sound off too.
task fall_silent {
  run while @is_muted

  Speaker.hush()
}

// Wireless headphones are slow to start, and worth waiting for. During a call the sound may never
// start, so the wait has a limit.
pub fn wake_speaker() {
  Speaker.wake()
  deadline = Clock.monotonic() + longest_waking
  while not @is_muted and Speaker.is_waking() and Clock.monotonic() < deadline { await sleep(20ms) }
}

pub fn sing(round: Round, beat: Beat, delay: Duration) {
  claim Speaker.play.calls.size == if old @is_muted { 0 } else { 1 }
  claim before Speaker.play(sound, wait) {
    sound is :beat(note) and note.letter == beat.letter and wait == delay
  }

  if not @is_muted { Speaker.play(:beat(note_for(round, beat)), delay) }
}

pub fn celebrate(has_star: Bool) {
  claim Speaker.play.calls.size == if old @is_muted { 0 } else { 1 }
  claim before Speaker.play(sound, _) { sound == :fanfare(has_star) }

  if not @is_muted { Speaker.play(:fanfare(has_star), 450ms) }
}

fn note_for(round: Round, beat: Beat) -> Note {
  chant = round.chant
  is_rhyme = rhyme_among(chant.tray, chant.own_words(), chant.words[beat.word]) is not none
  Note {
    letter: beat.letter,
    pitch: tune.pitch_of(beat, is_rhyme),
    has_slap: tune.has_slap(beat),
    outcome: outcome_of(round, beat),
  }
}

fn outcome_of(round: Round, beat: Beat) -> Outcome {
  if not beat.knocks_out() { return :passes }
  if beat.word < round.words_on_track() { :falls_right } else { :falls_wrong }
}
