// Compares what Hint says with a list of every chant that wins, as a job gains its tick and its
// star.
import random
import test_tabs { BrowserTab, css, open_tab }
import ./circles { playground, spelled_by_hand }
import ./player { Ear, pick_quickly, remark_of }
import ./puzzle { Puzzle }
import ./rhyme { ends_on_rhyme }
import ./speaker { Speaker }

with test_tabs, Speaker = Ear {}

fn wins_from(puzzle: Puzzle, job: Str, start: List<Text>) -> List<List<Text>> {
  if not job.starts_with(spelled_by_hand(puzzle.letters, start)) { return [] }
  if start.size == job.size { return [start] }
  puzzle.tray
    .filter(word => not start.has(word))
    .flat_map(word => wins_from(puzzle, job, start + [word]))
}

fn fewest_to_take_back(words: [Text], wins: [List<Text>]) -> Int {
  var count = 0
  while not wins.any(win => win.starts_with(words[..words.size - count])) { count += 1 }

  count
}

// What Hint says of some words, which are then rubbed out.
fn hint_after(tab: BrowserTab, words: [Text]) -> Text {
  pick_quickly(tab, words.join(" "))
  tab.click("Hint")
  remark = remark_of(tab)
  tab.click("Rub out")
  remark
}

fn win(tab: BrowserTab, words: [Text]) {
  pick_quickly(tab, words.join(" "))
  tab.click("Rub out")
}

test "Hint takes back more than it has to only for a gold star that's lacking, and says so" {
  set_time_limit(120s)
  circle = playground[each(0, 4, 6)]
  (puzzle, job) = (circle.puzzle, circle.puzzle.jobs[0].name)
  wins = wins_from(puzzle, job, [])
  (rhyming, plain) = (wins.filter(ends_on_rhyme), wins.filter(it => not ends_on_rhyme(it)))

  // In these circles, some chants are one word from a win and have no rhyme ahead of them.
  rhymeless = plain.filter(it => fewest_to_take_back(it[..it.size - 1], rhyming) > 0)
  var rng = random.new(wins.size), chants = List<List<Text>>()
  for whole in rng.sample(rhymeless, 2) + rng.sample(plain, 1) + rng.sample(rhyming, 1) {
    start = whole[..1 + rng.below(whole.size - 2)]
    chants.push(whole[..whole.size - 1])
    chants.push(start + rng.sample(puzzle.tray.filter(word => not start.has(word)), 1))
  }

  expect chants.any(it => fewest_to_take_back(it, rhyming) > fewest_to_take_back(it, wins))
  tab = open_tab("/?circle={circle.id}")
  for mark in ["", "✓", "★"] {
    if mark != "" {
      win(tab, if mark == "✓" { plain[0] } else { rhyming[0] })
    }

    expect tab.texts(css(".won")).join("") == mark
    wanted = if mark == "✓" { rhyming } else { wins }
    for words in chants {
      remark = hint_after(tab, words)
      count = fewest_to_take_back(words, wanted)
      expect remark.contains("gold star") == (count > fewest_to_take_back(words, wins))
      if count > 0 {
        expect remark.starts_with("Psst! Take back {count.with_noun("word", "words")},")
      } else {
        expect wanted.any(it => it.starts_with(words) and remark == "Psst! Try “{it[words.size]}”.")
      }
    }
  }
}
