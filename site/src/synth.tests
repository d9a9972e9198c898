fn peak(samples: [F32]) -> F64 { samples.map(sample => F64(sample).abs()).max() else 0.0 }

// How strong one frequency is in a sound.
fn strength(samples: [F32], hertz: F64) -> F64 {
  var sine = 0.0, cosine = 0.0
  for i, sample in samples {
    angle = tau * hertz * F64(i) / 48_000.0
    sine += F64(sample) * angle.sin()
    cosine += F64(sample) * angle.cos()
  }

  (sine * sine + cosine * cosine).sqrt() / F64(samples.size)
}

const plain = Note { letter: 'a', pitch: :doh, has_slap: false, outcome: :passes }

test "every beat is heard at once, never clips, and ends without a click" {
  note = Note {
    letter: each('a', 'b', 'i', 'o', 'u'),
    pitch: Pitch.all[each(0..5)],
    has_slap: each(false, true),
    outcome: Outcome.all[each(0..3)],
  }

  samples = render(:beat(note))
  expect peak(samples[..1500]) > 0.15
  expect peak(samples) < 0.85
  expect peak(samples[samples.size - 5..]) < 0.005
}

test "a beat is sung at its own pitch" {
  (pitch, hertz) =
    each((Pitch.doh, 392.0), (Pitch.mi, 493.9), (Pitch.sol, 587.3), (Pitch.la, 659.3))
  samples = render(:beat(Note { ..plain, pitch }))
  expect strength(samples, hertz) > 5.0 * strength(samples, hertz * 1.06)
  expect strength(samples, hertz) > 3.0 * strength(samples, hertz / 1.06)
}

test "a capital is sung on the same vowel as its small letter" {
  capital: u8 = each('G', 'I', 'O', 'W')
  expect render(:beat(Note { ..plain, letter: capital.lower_ascii() }))
    == render(:beat(Note { ..plain, letter: capital }))
}

test "the rope thumps only on a beat that has a slap" {
  slapped = render(:beat(Note { ..plain, has_slap: true }))
  expect strength(slapped[..4000], 120.0) > 20.0 * strength(render(:beat(plain))[..4000], 120.0)
}

test "a gold star gets a longer fanfare, and neither clips" {
  (short, long) = (render(:fanfare(false)), render(:fanfare(true)))
  expect long.size > short.size
  expect 0.15 < peak(short) < 0.85 and 0.15 < peak(long) < 0.85
}
