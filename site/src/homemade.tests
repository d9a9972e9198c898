import ./helpers { spelled_by_hand }
import ./rhyme { ends_on_rhyme }

expect make_circle(["vet", " ", ""], 1) fails Problem.too_few
expect make_circle(["vet", "spy", "cook", "chef"], 1) fails Problem.too_many

expect make_circle(
  ["vet", each("dj", "pop star", "café", "firefighter")],
  1,
) fails Problem.misspelled

expect make_circle(["vet", each("VET", "veteran")], 1) fails Problem.too_alike
expect make_circle(["abcdefghij", "klmnopqrs"], 1) fails Problem.too_big
expect circle_from_id(each("", "-", "vet-1", "vet-spy", "vet-spy-99999999999999999999")) is none

fn expect_solvable(circle: Circle, jobs: [Text]) {
  expect circle.puzzle.letters.size <= 18
  expect circle.puzzle.jobs.map(job => spelled_by_hand(circle.puzzle.letters, job.known.words))
    == jobs
  expect circle.puzzle.jobs.all(job => ends_on_rhyme(job.known.words))
}

// If this changes, links that people have already sent will open a different circle.
test "an id gives back the circle that was made" {
  circle = make_circle([" Dragon", "", "wizard "], 42)
  expect circle.id == "dragon-wizard-42" and circle_from_id(circle.id) == circle
  expect circle.puzzle.jobs.map(job => job.known.words.join(" "))
    == ["with big knee one pineapple agree", "a with air one butterscotch stair"]
}

test "surprise jobs make a circle with a rhyming chant for each" (seed: u16) {
  jobs = surprise_jobs(seed)
  expect_solvable(make_circle(jobs, seed), jobs)
}

const awkward: List<List<Text>> = [
  ["ABCDEFGHI", "JKLMNOPQR"],
  ["ABCDEFGHIJ", "RQPONMLKJI", "ACEGIKMOQB"],
  ["AAAAAAAAAB", "AAAAAAAAAC", "BAAAAAAAAA"],
  ["AAA", "AAB"],
]

test "so do the most awkward jobs that are allowed" {
  jobs = awkward[each(0..4)]
  expect_solvable(make_circle(jobs, each(0..10)), jobs)
}
