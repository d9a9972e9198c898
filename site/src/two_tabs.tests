// Several tabs of one browser, which share what's saved and don't follow each other.
import json
import random { Rng }
import test_tabs { BrowserTab, css, open_tab, wait }
import ./circles { playground }
import ./draft { Draft }
import ./helpers { spelled_by_hand }
import ./player {
  Ear, card, chant_of, enter, goal_of, hear, leave_field, link_to, pencilled_jobs, pick,
  pick_quickly, square, stage_of, tile, write,
}
import ./rhyme { words_in }
import ./speaker { Speaker }

with test_tabs, Speaker = Ear {}

test "two tabs that count at once keep both chants, and an idle tab erases neither" {
  (first, second, idle) = (open_tab("/?circle=1"), open_tab("/?circle=2"), open_tab("/?circle=1"))
  pick_quickly(first, "magpie in")
  pick(second, "baboon and")
  idle.click(square(2))
  expect chant_of(idle) == "baboon and"
  idle.click(square(1))
  expect chant_of(idle) == "magpie in"
}

test "choosing a job in one tab keeps the chant that another has begun" {
  (idle, busy) = (open_tab("/"), open_tab("/"))
  if each(true, false) { pick(idle, "magpie in your cherry pie") }
  pick(busy, "bee in")
  idle.click("BAKER")
  busy.reload()
  expect chant_of(busy) == "bee in" and goal_of(busy) == "BAKER"
}

test "listening in an older tab leaves the newer chant and goal" {
  older = open_tab("/?circle=1")
  write(older, "Granny")
  newer = open_tab("/?circle=1")
  write(newer, "is very speedy")
  newer.click("Mystery job")
  newer.close()
  older.click("Sing it")
  wait(500ms)
  if each(true, false) { older.click("Skip") } else { wait(5s) }
  older.reload()
  expect chant_of(older) == "Granny is very speedy" and goal_of(older) == "Mystery job"
  expect stage_of(older).ends_with("Fallen: PILO.")
}

test "singing a win again in an older tab leaves the newer chant, goal and book" {
  (older, newer) = (open_tab("/"), open_tab("/"))
  write(older, "Granny is very speedy too")
  write(newer, "Sophie is very clever now")
  newer.click("Mystery job")
  write(newer, "Sophie will")
  expect hear(older, "Sing it") == "Grannyisveryspeedytoo"
  older.reload()
  expect chant_of(older) == "Sophie will" and goal_of(older) == "Mystery job"
  expect stage_of(older).ends_with("Fallen: PO.")
  older.click("My chant book")
  expect older.texts(css(".album blockquote")) == ["Sophie is very clever now!"]
}

test "rubbing out a finished chant in an older tab leaves the newer chant and goal" {
  (older, newer) = (open_tab("/"), open_tab("/"))
  pick(older, "magpie in your cherry pie")
  newer.click("Mystery job")
  write(newer, "Sophie will")
  older.click("Rub out")
  expect chant_of(older) == ""
  older.reload()
  expect chant_of(older) == "Sophie will" and goal_of(older) == "Mystery job"
}

test "changing the words in an older tab saves them with the goal that it shows" {
  older = open_tab("/")
  pick(older, "magpie")
  open_tab("/").click("BAKER")
  pick(older, "in")
  older.reload()
  expect chant_of(older) == "magpie in" and goal_of(older) == "PILOT"
}

test "an older tab that's finishing its count leaves the newer chant" {
  older = open_tab("/?circle=12")
  pick_quickly(older, "a shiny satellite whizzed into the silver twinkling")
  wait(1s)
  newer = open_tab("/?circle=12")
  newer.click("Rub out")
  pick(newer, "sprite")
  expect older.is_visible("Skip")
  wait(20s)
  newer.reload()
  expect chant_of(newer) == "sprite" and stage_of(newer).ends_with("Fallen: S.")
}

test "two tabs that win at the same time keep both jobs" {
  (first, second) = (open_tab("/"), open_tab("/"))
  pick_quickly(first, "greedy in your cherry pie")
  pick(second, "bee in your cherry tea")
  expect first.texts(css(".won")) == ["✓", "★"]
}

test "two tabs that win one job at once, one from the tray and one not, keep both chants" {
  (picker, writer) = (open_tab("/"), open_tab("/"))
  write(writer, "Granny is very speedy")
  for word in ["magpie", "in", "your", "cherry", "pie"] { picker.click(tile(word)) }
  write(writer, "too")
  wait(10s)
  expect picker.texts(css(".won")) == ["★"] and pencilled_jobs(picker) == ["PILOT"]
}

test "what another tab plays while a sent chant is counted is kept" {
  (listener, player) = (open_tab(link_to("1", "magpie in your cherry pie")), open_tab("/"))
  listener.click("Hear it")
  pick(player, "bee in your cherry tea")
  player.click("Mystery job")
  pick(player, "greedy")
  listener.click("Have a go")
  expect chant_of(listener) == "greedy" and goal_of(listener) == "Mystery job"
  expect listener.texts(css(".job:has(.won) .name")) == ["BAKER"]
}

const address = "/?circle=2"
const puzzle = playground[1].puzzle
const own_words: List<Text> = ["Jo", "Gran", "Daddy's"]

// What a tab would save. A finished chant is in the book, so it has no words here.
data Work { words: Text = "", goal: Int = 0 }

fn work_of(tab: BrowserTab) -> Work {
  words = chant_of(tab)
  is_finished =
    not words.is_empty() and puzzle.has_job(spelled_by_hand(puzzle.letters, words_in(words)))
  goal = [0, 1, 2].first_where(job => tab.attribute(card(job), "aria-pressed") == "true")
  Work { words: if is_finished { "" } else { words }, goal: goal else panic("a job is chosen") }
}

fn work_saved(tab: BrowserTab) -> Work {
  drafts = json.decode<Map<Text, Draft>>(tab.stored(:local, "drafts") else return Work {})
  draft = drafts.get("2") else return Work {}
  goal = puzzle.jobs.find_where(job => job.name == draft.goal) else panic("the goal is a job")
  Work { words: draft.words.join(" "), goal }
}

// Typing a tray's word uses its tile.
fn enter_and_leave(tab: BrowserTab, word: Str) {
  enter(tab, word)
  leave_field(tab)
}

type Step = go_on | write | take_back | choose | sing_or_skip | pause | reload

const odds: List<Step> = [
  :go_on, :go_on, :go_on, :write, :take_back, :take_back, :choose, :sing_or_skip, :sing_or_skip,
  :pause, :pause, :reload,
]

fn take_step(tab: BrowserTab, step: Step, edit saved: Work, edit rng: Rng) {
  before = work_of(tab)
  match step {
    :go_on => for word in puzzle.jobs[0].known.words {
      if not chant_of(tab).contains(word) {
        enter_and_leave(tab, word)
        break
      }
    }
    :write => enter_and_leave(tab, own_words[rng.below(own_words.size)])
    :take_back => tab.press("backspace")
    :choose => {
      saved.goal = rng.below(3)
      return tab.click(card(saved.goal))
    }
    :sing_or_skip => return tab.press("s")
    :pause => return wait(140ms * rng.below(20))
    :reload => return tab.reload()
  }

  if work_of(tab).words != before.words { saved = work_of(tab) }
}

// Three tabs play in one circle at random.
test "what's saved is the player's last change, whatever any tab sings or counts" {
  set_time_limit(120s)
  tabs = [open_tab(address), open_tab(address), open_tab(address)]
  var saved = Work {}, rng = random.new(each(0..6))
  for _ in 0..40 {
    take_step(tabs[rng.below(tabs.size)], odds[rng.below(odds.size)], edit saved, edit rng)
    expect work_saved(tabs[0]) == saved
  }

  expect work_of(open_tab(address)) == saved
}

// A browser has no lock on its storage, so a tab that wrote back what it had just read could still
// undo another's change.
test "listening doesn't write at all where the words and the goal are kept" {
  tab = open_tab(address)
  enter_and_leave(tab, "Gran")
  enter_and_leave(tab, "baboon")
  drafts = tab.stored(:local, "drafts")
  expect drafts is some(text) and text.contains("baboon")
  always(
    () => tab.stored(:local, "drafts") == drafts,
    () => {
      for button in ["Skip", "Sing it"] {
        wait(500ms)
        tab.click(button)
      }

      wait(5s)
    },
  )
}
