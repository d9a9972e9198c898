import ./circles { playground }
import ./helpers { teatime }
import ./rhyme { words_in }

test "the goal is the first job until another is chosen, wherever the chant goes" {
  expect teatime("").goal == "PILOT"
  var astray = teatime("bee in tea")
  expect (astray.spelling(), astray.goal, astray.words_on_track()) == ("BAI", "PILOT", 0)
  astray.set_goal("BAKER")
  expect (astray.goal, astray.words_on_track()) == ("BAKER", 2)
}

test "an edit that spells another job makes that the goal, even once it's undone" {
  var round = teatime("magpie bee in your cherry tea")
  if each(true, false) { round.remove("magpie") } else { round.move("magpie", 5) }
  round.take_back()
  expect round.goal == "BAKER"
}

test "asking for another job keeps the chant, whether or not it could lead there" {
  var round = teatime("magpie")
  round.set_goal("POET")
  expect round.goal == "POET" and round.chant.words == ["magpie"]
  round.set_goal("BAKER")
  expect round.goal == "BAKER" and round.chant.words == ["magpie"]
}

test "asking for the same job again loses nothing" {
  var round = teatime("bee in tea")
  round.set_goal("PILOT")
  expect round.chant.words.size == 3
}

test "asking for a job that's just been spelled starts another try at it" {
  var round = teatime("greedy in your cherry pie")
  round.set_goal("PILOT")
  expect round.chant.words.is_empty()
}

test "no word can follow a finished job, or the last letter" {
  expect teatime("magpie in your cherry pie tea").spelling() == "PILOT"
  everything = teatime("in pie bee tea your flea cherry magpie greedy settee")
  expect everything.chant.words.size == 10 and not everything.has_room()
}

test "removing a word counts again from where it stood" {
  var round = teatime("magpie in your")
  round.skip_ahead()
  round.remove("in")
  expect round.heard_beats().size == 6
  expect round.next_beat() == Beat { word: 1, letter: 'y', before: 0, after: 3, place: 6 }
}

test "removing a word that the count hasn't reached doesn't disturb it" {
  var round = teatime("magpie in")
  round.hear_beat()
  round.take_back()
  expect round.heard_beats().size == 1
}

test "moving a word counts again from the first word that changed" {
  var round = teatime("magpie your in")
  round.skip_ahead()
  round.move("in", 1)
  expect round.heard_beats().size == 6
}

test "an edit that spells a job partway through ends the chant there" {
  var round = teatime("magpie bee in your cherry pie tea")
  if each(true, false) { round.remove("bee") } else { round.move("bee", 5) }
  expect round.is_won() and round.chant.words == words_in("magpie in your cherry pie")
}

test "a draft gives back its round, and a damaged one gives a round that keeps the rules" {
  var round = teatime("magpie in")
  round.set_goal("PILOT")
  round.hear_beat()
  expect Round.resume(playground[0], round.draft()) == round
  damaged = Draft { words: words_in("bee bee z3bra MAGPIE in"), goal: "KING", heard: 99 }
  resumed = Round.resume(playground[0], damaged)
  expect resumed.chant.words == words_in("bee in") and resumed.heard_beats().size == 3
  expect resumed.goal == "PILOT"
}

test "typing gives the tile, or else the word as it was written, or the reason why not" {
  round = teatime("magpie you’ll")
  expect round.word_for(each(" IN ", "In", "\tin\u{a0}"), 2) == "in"
  expect round.word_for(" Daddy's", 2) == "Daddy's"
  expect round.word_for(each("MAGPIE", "YOU'LL"), 2) fails Refusal.repeated
  expect round.word_for("YOU'LL", 1) == "YOU'LL"
  expect round.word_for("  ", 2) fails Refusal.blank
}

test "a finished chant has no room for a typed word, but one of its own can be typed over" {
  round = teatime(each("magpie in your cherry pie", "a b c d e f g h i j"))
  expect round.word_for("Sky", round.chant.words.size) fails Refusal.no_room
  expect round.word_for("Sky", round.chant.words.size - 1) == "Sky"
}

expect teatime("").letter_for("Granny", 0) == 'P'
expect teatime("Granny sat").letter_for("is", 1) == 'I'
expect teatime("a b c d e f g h i").letter_for("characteristically", 9) == 'O'

test "rewriting a word counts again from where it stands" {
  var round = teatime("magpie in your cherry pie")
  round.skip_ahead()
  round.rewrite(3, "Daddy's")
  expect round.is_won() and round.heard_beats().size == 12
  expect round.chant.words == words_in("magpie in your Daddy's pie")
}

test "a rewrite that spells a job partway through ends the chant there" {
  var round = teatime("magpie sat your cherry pie tonight")
  round.rewrite(1, "in")
  expect round.is_won() and round.chant.words == words_in("magpie in your cherry pie")
}

test "a draft gives back the player's own words as they were written" {
  var round = teatime("Granny in you’ll")
  round.skip_ahead()
  expect round.chant.words.size == 3 and Round.resume(playground[0], round.draft()) == round
}

test "a sent chant has to be one that could have won, with nothing after its job" {
  words = each(
    "",
    "magpie in your cherry",
    "magpie in your cherry pie bee",
    "magpie in your magpie pie",
    "Sophie in your SOPHIE pie",
    "Magpie in your cherry pie",
    "magpie in your cherry p1ie",
    "magpie in your cherry characteristicallyyyy",
  )
  expect Round.sent(playground[0], words_in(words)) is none
}

test "a sent chant is aimed at the job that it spells, and no edit changes it" {
  sent = Round.sent(playground[0], words_in("Sophie will always dazzle")) else panic("it's POET")
  expect sent.goal == "POET" and sent.heard_beats().is_empty()
  var round = copy sent
  round.take_back()
  round.rewrite(0, "Rachel")
  round.move("will", 0)
  round.remove("always")
  round.add("bee")
  round.clear()
  expect round == sent
}
