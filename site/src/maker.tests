import test_tabs { css, open_tab, role, wait }
import ./player { Ear, chant_of, copied_address, pick, square, stage_of }
import ./speaker { Speaker }

with test_tabs, Speaker = Ear {}

test "a homemade circle can be won, and its link opens the same circle for a friend" {
  tab = open_tab("/")
  tab.click("Make a circle")
  tab.type("Job 1", "ogre")
  tab.type("Job 3", "Mermaid ")
  tab.click("Chalk it")
  expect tab.texts(css(".job .name")) == ["OGRE", "MERMAID"]
  tab.click("Copy link")
  friend = open_tab(copied_address(tab), browser: "friend")
  expect stage_of(friend) == stage_of(tab)
  expect friend.texts(css(".tile")) == tab.texts(css(".tile"))
  for _ in 0..4 {
    friend.click("Hint")
    friend.click(css(".hinted"))
  }

  wait(15s)
  expect friend.texts(css(".fortune h2")) == ["You'll be an OGRE!"]
}

test "a half-filled form says what's missing, and canceling it loses nothing" {
  tab = open_tab("/")
  pick(tab, "magpie")
  tab.click("Make a circle")
  tab.type("Job 2", "ogre")
  tab.click("Chalk it")
  expect tab.has_text(css(".problem"), "A circle needs at least two jobs.")
  tab.type("Job 1", "elf")
  expect not tab.has_text(css(".problem"), "A circle needs")
  tab.click("Cancel")
  expect tab.count(role(:dialog)) == 0 and chant_of(tab) == "magpie"
}

test "Surprise me fills in three jobs that make a circle" {
  tab = open_tab("/")
  tab.click("Make a circle")
  tab.click("Surprise me")
  jobs = [1, 2, 3].map(n => tab.value("Job {n}"))
  tab.click("Chalk it")
  expect tab.texts(css(".job .name")) == jobs
}

test "the keyboard can get back to the hopscotch from a homemade circle" {
  tab = open_tab("/?circle=dragon-wizard-42")
  tab.press("tab")
  expect tab.is_focused(square(1))
}

test "the jobs that were typed outlast the form's being closed" {
  tab = open_tab("/")
  tab.click("Make a circle")
  tab.type("Job 1", "ogre")
  tab.press("escape")
  tab.click("Make a circle")
  expect tab.value("Job 1") == "ogre"
}
