// What the remark says of a chant that has gone wrong, before any hint is asked for.
import random
import test_tabs { open_tab }
import ./circles { playground }
import ./helpers { spelled_by_hand }
import ./player { Ear, card, pick, pick_quickly, remark_of }
import ./speaker { Speaker }

with test_tabs, Speaker = Ear {}

// Once the first S has fallen, the only A needs a word of 1 or 12 letters, and the tray has
// neither.
test "the coach says when no word can reach the next letter" {
  tab = open_tab("/?circle=4")
  pick(tab, "in")
  expect remark_of(tab).starts_with("S… but no word that's left can reach the next letter.")
  tab.click("Take back")
  pick(tab, "salty")
  expect remark_of(tab) == "S… Now knock out A."
}

test "the coach says how many words have to go" {
  tab = open_tab("/")
  pick(tab, "in magpie bee your")
  expect remark_of(tab) == "LIRP doesn't begin PILOT. Take back 4 words."
  tab.click("Rub out")
  pick(tab, "magpie in bee")
  expect remark_of(tab) == "PIR doesn't begin PILOT. Take back 1 word."
}

test "the coach says when the letters begin another job, and doesn't name a mystery" {
  tab = open_tab("/?circle=12")
  pick(tab, "a shiny satellite whizzed into the flew")
  expect remark_of(tab) == "ASTRONO begins ASTRONOMER, not ASTRONAUT. Take back 1 word."
  tab.visit("/?circle=1")
  pick(tab, "magpie flea")
  expect remark_of(tab) == "PO begins the mystery job, not PILOT. Take back 1 word."
}

// Each chant begins as a known one does, for any of the jobs, and goes on at random.
test "once the letters leave the goal, the remark has the fewest words to go, and the jobs begun" {
  set_time_limit(120s)
  at = each(0..12)
  (puzzle, tab) = (playground[at].puzzle, open_tab("/?circle={at + 1}"))
  var rng = random.new(at)
  for (aim, start) in [(0, 0), (0, 1), (0, 2), (1, 0), (1, 1), (1, 2), (2, 0), (2, 1), (2, 2)] {
    tab.click(card(aim))
    (goal, known) = (puzzle.jobs[aim].name, puzzle.jobs[start].known.words)
    var words = copy known[..1 + rng.below(known.size - 1)]
    words.append(rng.sample(puzzle.tray.filter(word => not known.has(word)), rng.below(3)))
    letters = spelled_by_hand(puzzle.letters, words)
    if puzzle.jobs.any(job => letters.starts_with(job.name)) { continue }

    pick_quickly(tab, words.join(" "))
    tab.click("Skip")
    var to_go = 0
    while not goal.starts_with(letters[..letters.size - to_go]) { to_go += 1 }
    remark = remark_of(tab)
    expect remark.contains("Take back") == (to_go > 0)
    expect not tab.screen().contains(puzzle.jobs[2].name)
    if to_go > 0 {
      expect remark.ends_with("Take back {to_go.with_noun("word", "words")}.")
      begun = remark.cut_text(" begins ").1 else ""
      for i, job in puzzle.jobs {
        name = if i == 2 { "the mystery job" } else { job.name }
        expect begun.cut(',').0.contains(name) == job.name.starts_with(letters)
      }
    }

    tab.click("Rub out")
  }
}
