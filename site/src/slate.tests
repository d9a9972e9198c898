import test_tabs { css, open_tab, wait }
import ./player { Ear, chant_of, pick, stage_of, tile }
import ./speaker { Speaker }

with test_tabs, Speaker = Ear {}

test "removing a middle word counts the later ones again, aloud" {
  tab = open_tab("/")
  pick(tab, "magpie bee in")
  tab.click("Remove bee")
  expect stage_of(tab).ends_with("Fallen: P.") and tab.is_enabled(tile("bee"))
  wait(2s)
  expect stage_of(tab).ends_with("Fallen: PI.")
  expect Speaker.play.calls.size == 6 + 3 + 2 + 2
}

test "a word can be dragged to another place in the chant" {
  tab = open_tab("/")
  pick(tab, "in your magpie")
  tab.drag(css(".word .text", text: "magpie"), css(".word .text", text: "in"))
  wait(5s)
  expect chant_of(tab) == "magpie in your"
  expect stage_of(tab).ends_with("Fallen: PIL.")
}

test "the keys move a word too, unless Escape interrupts them" {
  tab = open_tab("/")
  pick(tab, "in magpie your")
  (last_key, expected) = each(("space", "magpie in your"), ("escape", "in magpie your"))
  tab.press_in(css(".sung li:first-child > button"), "space")
  tab.press("right")
  tab.press(last_key)
  expect chant_of(tab) == expected
}
