import test_tabs { css, open_tab, wait }
import ./player { Ear, chant_of, pick, pick_quickly, square, stage_of }
import ./speaker { Speaker }

with test_tabs, Speaker = Ear {}

test "hopping to another circle in the middle of a count stops the count" {
  tab = open_tab("/")
  pick_quickly(tab, "magpie in")
  wait(760ms)
  tab.click(square(2))
  wait(5s)
  expect Speaker.play.calls.size == 3
  expect stage_of(tab) == "In counting order: T E I H C V F. Fallen: none."
  tab.reload()
  expect tab.texts(css(".title")) == ["Round and Round"]
}

test "pressing the square that you're on keeps your chant" {
  tab = open_tab("/")
  pick(tab, "magpie")
  tab.click(square(1))
  expect chant_of(tab) == "magpie"
}

test "pips show what's been won, and a later visit begins at the furthest win" {
  tab = open_tab("/?circle=2")
  pick(tab, "baboon and tablespoon")
  tab.click(square(1))
  pick(tab, "greedy in your cherry pie")
  expect (tab.count(css(".pip.spelled")), tab.count(css(".pip.starred"))) == (2, 1)
  expect tab.name_of(square(2)).ends_with("Round and Round, 1 of 3 jobs")
  tab.visit(each("/", "/?circle=13", "/?circle=nonsense"))
  expect tab.texts(css(".title")) == ["Round and Round"]
}

test "the fortunes' buttons lead through every job of every circle" {
  set_time_limit(120s)
  tab = open_tab("/")
  for circle in playground {
    for job in circle.puzzle.jobs {
      if tab.count(css(".fortune")) > 0 { tab.click(css(".fortune .primary")) }
      pick(tab, job.known.words.join(" "))
      expect tab.texts(css(".fortune strong")) == ["{job.name}!"]
    }
  }

  expect tab.count(css(".pip.starred")) == 36
}
