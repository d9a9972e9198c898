// Works out every sound, sample by sample. Nothing here needs a browser, so tests can listen to it.
import math { tau }
import random
import ./tune { Pitch }

pub const sample_rate = 48_000
const doh_hertz = 392.0

// What a beat does to the letter that it counts.
pub type Outcome = passes | falls_right | falls_wrong

pub data Note { letter: u8, pitch: Pitch, has_slap: Bool, outcome: Outcome }
pub type Sound = beat(Note) | fanfare(has_star: Bool)

pub fn render(sound: Sound) -> List<F32> {
  var track = Track {}
  match sound {
    :beat(note) => track.add_beat(note)
    :fanfare(has_star) => track.add_fanfare(has_star)
  }

  track.samples.map(sample => F32(sample))
}

type Track { samples: List<F64> = [] }

// Mixes in a wave, which is given the seconds since it began. Both ends fade, to avoid a click.
fn Track.mix(edit self, start: F64, length: F64, wave: fn(F64) -> F64) {
  (first, count) = (samples_in(start), samples_in(length))
  @samples.grow_by(max(0, first + count - @samples.size), 0.0)
  for i in 0..count {
    time = F64(i) / F64(sample_rate)
    fade = min(1.0, min(time / 0.001, (length - time) / 0.03))
    @samples[first + i] += wave(time) * fade
  }
}

fn samples_in(seconds: F64) -> Int {
  (seconds * F64(sample_rate)).to_int_clamped(0, 10 * sample_rate)
}

fn hertz_of(semitones: Int) -> F64 { doh_hertz * 2.0.pow(F64(semitones) / 12.0) }

fn Track.add_beat(edit self, note: Note) {
  hertz = hertz_of(note.pitch.semitones)
  @add_voices(hertz, vowel_of(note.letter.lower_ascii()), if note.has_slap { 0.25 } else { 0.125 })
  if note.has_slap { @add_slap(note.letter) }
  match note.outcome {
    :passes => {}
    :falls_right => @add_bell(0.0, hertz * 2.0)
    :falls_wrong => @add_droop()
  }
}

// The two resonances of a child's mouth, in hertz.
table Vowel | low: F64 | high: F64 {
  ee        | 430.0    | 3000.0
  eh        | 690.0    | 2500.0
  ah        | 1030.0   | 1400.0
  oh        | 620.0    | 1060.0
  oo        | 430.0    | 1150.0
}

// A letter is sung on the vowel of its name, as B is on "ee".
table vowel_of(letter: u8) -> Vowel {
  'b' or 'c' or 'd' or 'e' or 'g' or 'p' or 't' or 'v' => :ee
  'i' or 'r' or 'y' => :ah
  'o'               => :oh
  'q' or 'u' or 'w' => :oo
  else              => :eh
}

const cycle_size = 512

// One cycle of a voice, in which the harmonics near the vowel's resonances are the strongest.
fn voice_cycle(hertz: F64, vowel: Vowel) -> List<F64> {
  weights = List.filled_by(8, i => {
    harmonic = hertz * F64(i + 1)
    (0.35 + resonance(harmonic, vowel.low) + resonance(harmonic, vowel.high)) / F64(i + 1).pow(1.4)
  })

  total = weights.sum()
  List.filled_by(cycle_size, at => {
    var sample = 0.0
    for i, weight in weights {
      sample += weight * (tau * F64((i + 1) * at) / F64(cycle_size)).sin()
    }

    sample / total
  })
}

fn resonance(hertz: F64, center: F64) -> F64 { 1.0 / (1.0 + ((hertz - center) / 220.0).pow(2.0)) }

// Two children sing, not quite in tune, and each scoops up to the note from a little below.
fn Track.add_voices(edit self, hertz: F64, vowel: Vowel, length: F64) {
  cycle = voice_cycle(hertz, vowel)
  for (tuning, volume) in [(1.0, 0.24), (1.005, 0.1)] {
    @mix(0.0, length, time => {
      cycles = hertz * tuning * (time + 0.0012 * (-time / 0.015).exp())
      at = ((cycles - cycles.floor()) * F64(cycle_size)).to_int_clamped(0, cycle_size - 1)
      cycle[at] * volume * min(1.0, time / 0.015) * (-time * 2.5).exp()
    })
  }
}

// The rope is a crack of noise over a low thump. The seed makes each slap a little different.
fn Track.add_slap(edit self, seed: u8) {
  var noise = random.new(seed), dulled = 0.0
  @mix(0.0, 0.12, time => {
    dulled += (noise.float() * 2.0 - 1.0 - dulled) * 0.4
    crack = dulled * (-time / 0.016).exp()
    thump = (tau * 120.0 * time).sin() * (-time / 0.03).exp()
    0.42 * crack + 0.22 * thump
  })
}

// A glockenspiel's bar has an overtone at 2.76 times its note.
fn Track.add_bell(edit self, start: F64, hertz: F64) {
  @mix(start, 0.7, time => {
    ring = (tau * hertz * time).sin() * (-time * 6.0).exp()
    strike = (tau * hertz * 2.76 * time).sin() * (-time * 22.0).exp()
    0.17 * ring + 0.05 * strike
  })
}

fn Track.add_droop(edit self) {
  @mix(0.0, 0.3, time => 0.2 * (tau * (330.0 - 330.0 * time) * time).sin() * (-time * 4.0).exp())
}

// The bells gloat "na-na na-na na", and run on up the scale for a gold star.
fn Track.add_fanfare(edit self, has_star: Bool) {
  for (start, semitones) in [(0.0, 19), (0.42, 16), (0.7, 21), (0.84, 19), (1.26, 16), (1.26, 12)] {
    @add_bell(start, hertz_of(semitones))
  }

  if not has_star { return }
  for i, semitones in [19, 21, 24, 28, 31] { @add_bell(1.54 + 0.07 * F64(i), hertz_of(semitones)) }
}
