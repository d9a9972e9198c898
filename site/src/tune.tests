import ./beats { beats_of }

type Length = Int where 1 <= it <= 12

test "the rope slaps at a steady pace, and on every knock-out" (lengths: List<Length>) {
  var since_slap = 0ms
  for beat in beats_of(16, lengths.map(length => "a".repeat(length))) {
    expect wait_before(beat) >= 140ms
    expect has_slap(beat) or not beat.knocks_out()
    since_slap += wait_before(beat)
    if has_slap(beat) {
      expect since_slap == 420ms
      since_slap = 0ms
    }
  }
}

test "a filler calls, and a rhyme answers and comes home" {
  beats = beats_of(9, ["silly", "cat"])
  expect beats.map(beat => pitch_of(beat, beat.word == 1).name).join(" ")
    == "sol mi sol la mi mi re doh"
}
