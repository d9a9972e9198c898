import ./circles { playground }
import ./rhyme { words_in }

test "each letter has a beat, and a word's last beat knocks its place out" {
  beats = beats_of(3, words_in("ip dip a"))
  expect beats.map(beat => beat.place) == [0, 1, 2, 0, 2, 0]
  expect beats.map(beat => beat.word) == [0, 0, 1, 1, 1, 2]
  expect beats.map(beat => beat.before) == [0, 1, 0, 1, 2, 0]
  expect beats.map(beat => beat.knocks_out()) == [false, true, false, false, true, true]
}

test "an apostrophe gets no beat, and a capital gets one" {
  beats = beats_of(4, [each("I'd", "I’d"), "Go"])
  expect beats.map(beat => beat.letter) == "IdGo".bytes
  expect beats.map(beat => beat.place) == [0, 1, 2, 3]
  expect beats.map(beat => beat.knocks_out()) == [false, true, false, true]
}

test "the beats of every known chant knock out its job" {
  for circle in playground {
    letters = circle.puzzle.letters
    for job in circle.puzzle.jobs {
      knocks = beats_of(letters.size, job.known.words).filter(beat => beat.knocks_out())
      expect knocks.map(beat => "{letters[beat.place]}").join("") == job.name
    }
  }
}

expect shared_beats(words_in("ip dip sky blue"), words_in("ip dip pie blue")) == 5
expect shared_beats(words_in("ip dip"), words_in("ip")) == 2
expect shared_beats([], words_in("ip")) == 0
expect shared_beats(words_in("you’ll dip"), words_in("you’ll ip")) == 5
