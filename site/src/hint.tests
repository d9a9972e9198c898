// Which hint is found for a chant. hinting.tests has what the page makes of it.
import ./circles { playground }
import ./helpers { spelled_by_hand, teatime }
import ./homemade { make_circle }

expect hint_for(teatime(""), false) == :add("magpie")
expect hint_for(teatime("magpie pie bee"), false) == :take_back(2)
expect hint_for(teatime("magpie in your cherry pie"), false) is none

test "a hint goes on from the player's own words, and finds them a rhyme" {
  expect hint_for(teatime("settee in your cherry"), false) == :add("bee")
}

test "words are taken back for a rhyme only if the star is wanted" {
  round = teatime("greedy in your cherry")
  expect hint_for(round, false) == :add("pie")
  expect hint_for(round, true) == :take_back_for_star(1)
}

test "a wrong word is taken back for the star only if a right one has to go with it" {
  expect hint_for(teatime("magpie in your bee"), true) == :take_back(1)
  expect hint_for(teatime("greedy in your cherry flea"), false) == :take_back(1)
  expect hint_for(teatime("greedy in your cherry flea"), true) == :take_back_for_star(2)
}

fn follow_hints(edit round: Round, wants_star: Bool) {
  for _ in 0..30 {
    match hint_for(round, wants_star) else return {
      :add(word) => round.add(word)
      :write(_) => panic("a tray chant's hints are from the tray")
      :take_back(count) | :take_back_for_star(count) => for _ in 0..count { round.take_back() }
    }
  }
}

test "hints lead to the goal from any chant" (
  circle: u8,
  job: u8,
  picks: List<u8>,
  wants_star: Bool,
) {
  var round = Round(playground[circle % 12])
  puzzle = copy round.circle.puzzle
  round.set_goal(puzzle.jobs[job % 3].name)

  // The picks stay on track for as long as they can, since that's how a player meets a dead end.
  for pick in picks {
    if not round.has_room() { break }
    is_stuck = is_dead_end(round) or round.words_on_track() < round.chant.words.size
    choices = if is_stuck {
      puzzle.tray
    } else {
      next_words(puzzle.letters, round.goal_job(), round.chant.words)
    }

    round.add(choices[pick % choices.size])
  }

  if round.is_won() { round.take_back() }
  goal = copy round.goal
  follow_hints(edit round, wants_star)
  expect round.spelling() == goal
  expect ends_on_rhyme(round.chant.words) or not wants_star
}

test "a hint doesn't take back a word that leads to a rhyming chant" {
  circle = make_circle(["bookkeeper", "beekeeper", "zookeeper"], 1)
  var round = Round(circle)
  round.set_goal("BEEKEEPER")
  round.add("marmalade")  // It goes on: gingerbread with on bippity prune gooseberry and moon.
  expect hint_for(round, true) is some(:add(_))
}

// This tries every chant, with no limit.
fn can_finish(round: Round, start: [Text], wants_star: Bool) -> Bool {
  job = round.goal_job()
  if start.size == job.name.size { return ends_on_rhyme(start) or not wants_star }
  next_words(round.circle.puzzle.letters, job, start)
    .any(word => can_finish(round, start + [word], wants_star))
}

// Real jobs that are long and repeat their letters, so that they have the most chants to search.
const long_jobs: List<List<Text>> = [
  ["astronomer", "astronaut", "assistant"],
  ["bookkeeper", "beekeeper", "zookeeper"],
]

test "a hint adds a word just when the chant can be finished, and picks one that finishes it" {
  set_time_limit(120s)
  var empty = Round(make_circle(long_jobs[each(0..2)], each(0..5)))
  job = copy empty.circle.puzzle.jobs[each(0..3)]
  empty.set_goal(job.name)
  for first in next_words(empty.circle.puzzle.letters, job, []) {
    var round = copy empty
    round.add(first)
    for wants_star in [false, true] {
      if hint_for(round, wants_star) is some(:add(word)) {
        expect can_finish(round, [first, word], wants_star)
      } else {
        expect not can_finish(round, [first], wants_star)
      }
    }
  }
}

expect hint_for(teatime("Granny"), each(false, true)) == :write(2)
expect hint_for(teatime("Granny sat"), each(false, true)) == :take_back(1)
expect hint_for(teatime("magpie pie Gran"), false) == :take_back(2)
expect hint_for(teatime("Granny is very speedy too"), false) is none

// No tile is one letter over and over, other than "a", "I" and "O".
fn made_up(length: Int, at: Int) -> Text { "{Char("bcdefghjklmnpqrstu"[at])}".repeat(length) }

test "an own chant's hints are the shortest lengths that lead to the goal, with no dead end" {
  circles = playground + [make_circle(["lumberjack", "physicist"], 7)]
  circle = circles[each(0..circles.size)]
  letters = circle.puzzle.letters
  for job in circle.puzzle.jobs {
    var round = Round(copy circle)
    round.set_goal(job.name)
    round.add(made_up(job.known.words[0].size, 0))
    for at in 1..job.name.size {
      shortest = List.filled_by(18, i => i + 1).first_where(length => {
        job.name.starts_with(spelled_by_hand(letters, round.chant.words + [made_up(length, at)]))
      }) else panic("some length reaches each letter")

      expect hint_for(round, true) == :write(shortest) and not is_dead_end(round)
      round.add(made_up(shortest, at))
    }

    expect round.spelling() == job.name
  }
}

test "hints finish even when nearly every word is right" {
  var round = Round(make_circle(["AAAAAAAAAB", "AAAAAAAAAC", "BAAAAAAAAA"], 7))
  word = copy round.chant.tray[each(1..6)]
  round.add(word)
  follow_hints(edit round, true)
  expect round.is_won() and ends_on_rhyme(round.chant.words)
}
