import test_tabs { css, open_tab, wait }
import ./player { Ear, chant_of, pick, remark_of, stage_of, tile }
import ./speaker { Speaker }

with test_tabs, Speaker = Ear {}

test "removing a middle word counts the later ones again, aloud" {
  tab = open_tab("/")
  pick(tab, "magpie bee in")
  tab.click("Remove bee")
  expect stage_of(tab).ends_with("Fallen: P.") and tab.is_enabled(tile("bee"))
  wait(2s)
  expect stage_of(tab).ends_with("Fallen: PI.")
  expect Speaker.play.calls.size == 6 + 3 + 2 + 2
}

test "a word can be dragged to another place in the chant" {
  tab = open_tab("/")
  pick(tab, "in your magpie")
  tab.drag(css(".word .text", text: "magpie"), css(".word .text", text: "in"))
  wait(5s)
  expect chant_of(tab) == "magpie in your"
  expect stage_of(tab).ends_with("Fallen: PIL.")
}

test "the keys move a word too, unless Escape interrupts them" {
  tab = open_tab("/")
  pick(tab, "in magpie your")
  (last_key, expected) = each(("space", "magpie in your"), ("escape", "in magpie your"))
  tab.press_in(css(".sung li:first-child > button"), "space")
  tab.press("right")
  tab.press(last_key)
  expect chant_of(tab) == expected
}

test "removing a word can finish a job, and the words after it go back to the tray" {
  tab = open_tab("/")
  pick(tab, "magpie bee in your cherry pie tea")
  tab.click("Remove bee")
  expect chant_of(tab) == "magpie in your cherry pie" and tab.count(css(".fortune")) == 0
  wait(10s)
  expect stage_of(tab).ends_with("Fallen: PILOT.") and remark_of(tab) == "You'll be a PILOT!"
  expect tab.texts(css(".won")) == ["★"]
  tab.click("Take back")
  expect tab.is_enabled(tile("tea"))
}
