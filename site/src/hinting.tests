// What Hint says on the page, and when it's forgotten.
import random
import test_tabs { BrowserTab, css, open_tab, wait }
import ./circles { playground }
import ./helpers { spelled_by_hand }
import ./player {
  Ear, chant_of, goal_of, pencilled_jobs, pick, pick_quickly, remark_of, rewrite, stage_of, tile,
  write,
}
import ./puzzle { Puzzle }
import ./rhyme { ends_on_rhyme }
import ./speaker { Speaker }

with test_tabs, Speaker = Ear {}

test "a hint points to a word, and is forgotten when the chant changes" {
  tab = open_tab("/")
  tab.click("Hint")
  expect remark_of(tab) == "Psst! Try “magpie”." and tab.name_of(css(".hinted")) == tile("magpie")
  pick(tab, "in your")
  expect tab.count(css(".hinted")) == 0
  tab.click("Hint")
  expect remark_of(tab) == "Psst! Take back 2 words, and try another way."
}

test "a hint for one job doesn't stay up for another" {
  tab = open_tab("/")
  tab.click("Hint")
  tab.click("BAKER")
  expect remark_of(tab).ends_with("Knock out B first.")
}

test "once a job has a tick, its hints lead to the gold star, and say so" {
  tab = open_tab("/")
  pick(tab, "greedy in your cherry")
  tab.click("Hint")
  expect remark_of(tab) == "Psst! Try “pie”."
  pick(tab, "bee")
  expect tab.texts(css(".won")) == ["✓"]
  tab.click("Rub out")
  pick(tab, "greedy in your cherry")
  tab.click("Hint")
  expect remark_of(tab) == "Psst! Take back 1 word, and try another way for the gold star."
  tab.click("Take back")
  tab.click("Hint")
  expect remark_of(tab) == "Psst! Try “magpie”."
}

test "once a job has its star, a hint doesn't take back a word for a rhyme" {
  tab = open_tab("/")
  pick(tab, "magpie in your cherry pie")
  tab.click("Rub out")
  pick(tab, "greedy in your cherry")
  tab.click("Hint")
  expect remark_of(tab) == "Psst! Try “pie”."
  pick(tab, "pie")
  expect remark_of(tab) == "You'll be a PILOT!"
  tab.click("My chant book")
  expect tab.texts(css(".album h3, .album blockquote p"))
    == ["✈️ PILOT ★", "Magpie,", "In your cherry pie!"]
}

test "a hint for the gold star goes once another tab has won it" {
  tab = open_tab("/")
  pick(tab, "greedy in your cherry bee")
  tab.click("Take back")
  tab.click("Hint")
  expect remark_of(tab).contains("gold star")
  other = open_tab("/")
  other.click("Rub out")
  pick(other, "magpie in your cherry pie")
  expect remark_of(tab) == "PILO… Now knock out T."
}

test "a word that begins another job doesn't change the goal, or what Hint works toward" {
  tab = open_tab("/?circle=12")
  words = "a shiny satellite whizzed into the flew"
  pick(tab, words)
  expect goal_of(tab) == "ASTRONAUT"
  tab.click("Hint")
  expect remark_of(tab) == "Psst! Take back 1 word, and try another way."
  tab.click("ASTRONOMER")
  expect chant_of(tab) == words and remark_of(tab) == "ASTRONO… Now knock out M."
}

test "an own chant's hint is a length, or the words to take back" {
  tab = open_tab("/")
  write(tab, "Granny")
  tab.click("Hint")
  expect remark_of(tab) == "Psst! Try a word of 2 letters."
  write(tab, "sat")
  expect stage_of(tab).ends_with("Fallen: PK.")
  tab.click("Hint")
  expect remark_of(tab) == "Psst! Take back 1 word, and try another way."
}

test "a word of one's own gets past a dead end" {
  tab = open_tab("/?circle=4")
  pick(tab, "in")
  expect goal_of(tab) == "SAILOR" and remark_of(tab).starts_with("S… but no word that's left")
  tab.click("Hint")
  expect remark_of(tab) == "Psst! Take back 1 word, and try another way."
  write(tab, "a")
  expect remark_of(tab) == "SA… Now knock out I."
  tab.click("Hint")
  expect remark_of(tab) == "Psst! Try a word of 3 letters."
}

test "a pencil mark isn't a tick, so it doesn't send Hint after the gold star" {
  tab = open_tab("/")
  write(tab, "Granny is very speedy too")
  expect pencilled_jobs(tab) == ["PILOT"] and tab.count(css(".won")) == 0
  tab.click("Rub out")
  pick(tab, "cherry in your greedy")
  tab.click("Hint")
  expect remark_of(tab) == "Psst! Try “pie”."
}

test "Hint goes after the gold star only while the chant is wholly from the tray" {
  tab = open_tab("/")
  pick(tab, "greedy in your cherry bee")
  expect tab.texts(css(".won")) == ["✓"]
  tab.click("Rub out")
  write(tab, "Granny in your cherry")
  tab.click("Hint")
  expect remark_of(tab) == "Psst! Try a word of 3 letters."
  rewrite(tab, "Granny", "greedy")
  wait(10s)
  tab.click("Hint")
  expect remark_of(tab) == "Psst! Take back 1 word, and try another way for the gold star."
}

fn wins_from(puzzle: Puzzle, job: Str, start: List<Text>) -> List<List<Text>> {
  if not job.starts_with(spelled_by_hand(puzzle.letters, start)) { return [] }
  if start.size == job.size { return [start] }
  puzzle.tray
    .filter(word => not start.has(word))
    .flat_map(word => wins_from(puzzle, job, start + [word]))
}

fn fewest_to_take_back(words: [Text], wins: [List<Text>]) -> Int {
  var count = 0
  while not wins.any(win => win.starts_with(words[..words.size - count])) { count += 1 }

  count
}

// What Hint says of some words, which are then rubbed out.
fn hint_after(tab: BrowserTab, words: [Text]) -> Text {
  pick_quickly(tab, words.join(" "))
  tab.click("Hint")
  remark = remark_of(tab)
  tab.click("Rub out")
  remark
}

fn win(tab: BrowserTab, words: [Text]) {
  pick_quickly(tab, words.join(" "))
  tab.click("Rub out")
}

// This compares Hint with a list of every chant that wins, as a job gains its tick and its star.
test "Hint takes back more than it has to only for a gold star that's lacking, and says so" {
  set_time_limit(120s)
  circle = playground[each(0, 4, 6)]
  (puzzle, job) = (circle.puzzle, circle.puzzle.jobs[0].name)
  wins = wins_from(puzzle, job, [])
  (rhyming, plain) = (wins.filter(ends_on_rhyme), wins.filter(it => not ends_on_rhyme(it)))

  // In these circles, some chants are one word from a win and have no rhyme ahead of them.
  rhymeless = plain.filter(it => fewest_to_take_back(it[..it.size - 1], rhyming) > 0)
  var rng = random.new(wins.size), chants = List<List<Text>>()
  for whole in rng.sample(rhymeless, 2) + rng.sample(plain, 1) + rng.sample(rhyming, 1) {
    start = whole[..1 + rng.below(whole.size - 2)]
    chants.push(whole[..whole.size - 1])
    chants.push(start + rng.sample(puzzle.tray.filter(word => not start.has(word)), 1))
  }

  expect chants.any(it => fewest_to_take_back(it, rhyming) > fewest_to_take_back(it, wins))
  tab = open_tab("/?circle={circle.id}")
  for mark in ["", "✓", "★"] {
    if mark != "" {
      win(tab, if mark == "✓" { plain[0] } else { rhyming[0] })
    }

    expect tab.texts(css(".won")).join("") == mark
    wanted = if mark == "✓" { rhyming } else { wins }
    for words in chants {
      remark = hint_after(tab, words)
      count = fewest_to_take_back(words, wanted)
      expect remark.contains("gold star") == (count > fewest_to_take_back(words, wins))
      if count > 0 {
        expect remark.starts_with("Psst! Take back {count.with_noun("word", "words")},")
      } else {
        expect wanted.any(it => it.starts_with(words) and remark == "Psst! Try “{it[words.size]}”.")
      }
    }
  }
}
