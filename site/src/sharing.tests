// Several tabs play in one circle at random, and what's saved is compared with the last change that
// the player made in any of them.
import json
import random { Rng }
import test_tabs { BrowserTab, open_tab, wait }
import ./circles { playground, spelled_by_hand }
import ./player { Ear, card, chant_of, enter, leave_field }
import ./rhyme { words_in }
import ./round { Draft }
import ./speaker { Speaker }

with test_tabs, Speaker = Ear {}

const address = "/?circle=2"
const puzzle = playground[1].puzzle
const own_words: List<Text> = ["Jo", "Gran", "Daddy's"]

// What a tab would save. A finished chant is in the book, so it has no words here.
data Work { words: Text = "", goal: Int = 0 }

fn work_of(tab: BrowserTab) -> Work {
  words = chant_of(tab)
  is_finished =
    not words.is_empty() and puzzle.has_job(spelled_by_hand(puzzle.letters, words_in(words)))
  goal = [0, 1, 2].first_where(job => tab.attribute(card(job), "aria-pressed") == "true")
  Work { words: if is_finished { "" } else { words }, goal: goal else panic("a job is chosen") }
}

fn work_saved(tab: BrowserTab) -> Work {
  drafts = json.decode<Map<Text, Draft>>(tab.stored(:local, "drafts") else return Work {})
  draft = drafts.get("2") else return Work {}
  goal = puzzle.jobs.find_where(job => job.name == draft.wanted) else panic("the goal is a job")
  Work { words: draft.words.join(" "), goal }
}

// Typing a tray's word uses its tile.
fn enter_and_leave(tab: BrowserTab, word: Str) {
  enter(tab, word)
  leave_field(tab)
}

type Step = go_on | write | take_back | choose | sing_or_skip | pause | reload

const odds: List<Step> = [
  :go_on, :go_on, :go_on, :write, :take_back, :take_back, :choose, :sing_or_skip, :sing_or_skip,
  :pause, :pause, :reload,
]

fn take_step(tab: BrowserTab, step: Step, edit saved: Work, edit rng: Rng) {
  before = work_of(tab)
  match step {
    :go_on => for word in puzzle.jobs[0].known.words {
      if not chant_of(tab).contains(word) {
        enter_and_leave(tab, word)
        break
      }
    }
    :write => enter_and_leave(tab, own_words[rng.below(own_words.size)])
    :take_back => tab.press("backspace")
    :choose => {
      saved.goal = rng.below(3)
      return tab.click(card(saved.goal))
    }
    :sing_or_skip => return tab.press("s")
    :pause => return wait(140ms * rng.below(20))
    :reload => return tab.reload()
  }

  if work_of(tab).words != before.words { saved = work_of(tab) }
}

test "what's saved is the player's last change, whatever any tab sings or counts" {
  set_time_limit(120s)
  tabs = [open_tab(address), open_tab(address), open_tab(address)]
  var saved = Work {}, rng = random.new(each(0..6))
  for _ in 0..40 {
    take_step(tabs[rng.below(tabs.size)], odds[rng.below(odds.size)], edit saved, edit rng)
    expect work_saved(tabs[0]) == saved
  }

  expect work_of(open_tab(address)) == saved
}

// A browser has no lock on its storage, so a tab that wrote back what it had just read could still
// undo another's change.
test "listening doesn't write at all where the words and the goal are kept" {
  tab = open_tab(address)
  enter_and_leave(tab, "Gran")
  enter_and_leave(tab, "baboon")
  drafts = tab.stored(:local, "drafts")
  expect drafts is some(text) and text.contains("baboon")
  always(
    () => tab.stored(:local, "drafts") == drafts,
    () => {
      for button in ["Skip", "Sing it"] {
        wait(500ms)
        tab.click(button)
      }

      wait(5s)
    },
  )
}
