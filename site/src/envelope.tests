// Opening a chant that a friend has sent.
import test_tabs { css, open_tab, wait }
import ./player {
  Ear, all_standing, chant_of, goal_of, hear, link_to, pen, pick, remark_of, square, stage_of, sung,
  verse_of,
}
import ./speaker { Speaker }

with test_tabs, Speaker = Ear {}

const pilot = "magpie in your cherry pie"

test "a sent chant waits for one press, and doesn't name its job until it has been counted" {
  tab = open_tab(link_to("1", "Sophie will always dazzle"))
  wait(1m)
  expect sung() == "" and stage_of(tab) == all_standing and tab.is_focused("Hear it")
  expect goal_of(tab) == "" and remark_of(tab) == ""
  if each(true, false) { tab.press(each("enter", "s")) } else { tab.click("Sing it") }
  wait(3s)
  expect tab.is_visible("A friend has sent you a chant") and not tab.screen().contains("POET")
  wait(10s)
  expect sung() == "Sophiewillalwaysdazzle" and tab.texts(css(".fortune strong")) == ["POET!"]
  expect tab.texts(css(".job .name")) == ["PILOT", "BAKER", "Mystery job"]
  expect tab.is_focused("Have a go")
}

test "it can be skipped and sung again, but not changed, and nothing is saved" {
  tab = open_tab(link_to("1", each(pilot, "Granny is very speedy too")))
  words = chant_of(tab)
  for button in ["Hear it", "Skip", "Sing it", "Skip"] {
    tab.press("backspace")
    tab.press("h")
    expect ["Take back", "Rub out", "Hint"].all(control => tab.is_disabled(control))
    expect tab.count(css(".lines button")) == 0 and not tab.is_visible(pen)
    tab.click(button)
  }

  expect chant_of(tab) == words and stage_of(tab).ends_with("Fallen: PILOT.")
  expect tab.count(css(".sticker, .won, .pencil-mark, .pip.spelled")) == 0
  expect Speaker.play.calls.last()?.args.sound == :fanfare(false)
  expect tab.stored_keys(:local) == []
}

type Leaving = have_a_go | job | circle | reload | close

test "the friend's own book, goal and unfinished chant are as they left them" {
  tab = open_tab("/")
  pick(tab, "greedy in your cherry pie")
  tab.click("BAKER")
  pick(tab, "bee in")
  book = tab.stored(:local, "chant-book")
  tab.visit(link_to("1", pilot))
  expect hear(tab, "Hear it").size == 21 and verse_of(tab) == ["Magpie,", "In your cherry pie!"]
  match Leaving.all[each(0..Leaving.all.size)] {
    :have_a_go => tab.click("Have a go")
    :job => tab.click("BAKER")
    :circle => {
      tab.click(square(2))
      tab.click(square(1))
    }
    :reload => {
      tab.reload()
      expect hear(tab, "Hear it").size == 21
      tab.click("Have a go")
    }
    :close => tab.visit("/")
  }

  for _ in 0..2 {
    expect chant_of(tab) == "bee in" and goal_of(tab) == "BAKER"
    expect stage_of(tab).ends_with("Fallen: BA.") and tab.texts(css(".won")) == ["✓"]
    expect book is not none and tab.stored(:local, "chant-book") == book
    tab.reload()
  }
}

test "choosing a job puts it away, before or during its count, even if that's the job it spells" {
  tab = open_tab(link_to("1", pilot))
  if each(true, false) { tab.click("Hear it") }
  wait(1s)
  heard = sung()
  job = each("PILOT", "Mystery job")
  tab.click(job)
  for _ in 0..2 {
    wait(10s)
    expect sung() == heard and stage_of(tab) == all_standing and goal_of(tab) == job
    expect tab.stored(:local, "chant-book") is none
    tab.reload()
  }
}

test "singing from the book puts it away" {
  tab = open_tab("/")
  pick(tab, "bee in your cherry tea")
  tab.visit(link_to("1", pilot))
  tab.click("My chant book")
  expect hear(tab, "Sing BAKER") == "beeinyourcherrytea"
  expect tab.texts(css(".fortune .mark")) == ["It rhymes! Have a gold star."]
  expect tab.texts(css(".won")) == ["★"] and tab.address() == "/?circle=1"
}

test "nothing that's pressed at random breaks a page that was opened by a link" {
  set_time_limit(120s)
  open_tab(link_to("1", "Sophie will always dazzle")).run_random_steps(40)
}
