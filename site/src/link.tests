import ./circles { playground }
import ./homemade { circle_from_id, make_circle, surprise_jobs }
import ./rhyme { words_in }

// The circle is found again from its id, as it is when a link is opened.
fn expect_known_chants_to_arrive(circle: Circle) {
  for job in circle.puzzle.jobs {
    found = circle_from_id(circle.id) else panic("it's a circle")
    round = round_from(found, code_for(job.known.words)) else panic("it spells a job")
    expect round.circle == circle and round.chant.words == job.known.words
    expect round.goal == job.name
  }
}

test "every known chant arrives" { expect_known_chants_to_arrive(playground[each(0..12)]) }

test "so do a homemade circle's" (seed: u16) {
  expect_known_chants_to_arrive(make_circle(surprise_jobs(seed), seed))
}

// If this changes, links that people have already sent will stop working.
test "a code keeps capitals, and each kind of apostrophe" {
  code = "WyJtYWdwaWUiLCJJJ20iLCJ5b3VyIiwiRGFkZHnigJlzIiwiU2t5Il0"
  words = words_in("magpie I'm your Daddy’s Sky")
  expect code_for(words) == code and round_from(playground[0], code)?.chant.words == words
}

// Six letters stand before the last word, so it would knock out the same one with six fewer.
test "a code that's cut short anywhere gives no chant" {
  code = code_for(words_in("magpie in your cherry pineapple"))
  expect round_from(playground[0], code)?.goal == "PILOT"
  for size in 0..code.size { expect round_from(playground[0], code[..size]) is none }
}

expect round_from(playground[1], code_for(words_in("magpie in your cherry pie"))) is none

test "nor does anything that isn't a list of words" {
  text = each("", "null", "[]", "[1]", `[["bee"]]`, `["magpie in","your","cherry","pie"]`)
  expect round_from(playground[0], codec.base64_url(text)) is none
  expect round_from(playground[0], text) is none
}
