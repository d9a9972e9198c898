import test_tabs { css, open_tab, wait }
import ./player { Ear, all_standing, chant_of, goal_of, pick, remark_of, stage_of, tile, write }
import ./speaker { Speaker }

with test_tabs, Speaker = Ear {}

test "removing a middle word counts the later ones again, aloud" {
  tab = open_tab("/")
  pick(tab, "magpie bee in")
  tab.click("Remove bee")
  expect stage_of(tab).ends_with("Fallen: P.") and tab.is_enabled(tile("bee"))
  wait(2s)
  expect stage_of(tab).ends_with("Fallen: PI.")
  expect Speaker.play.calls.size == 6 + 3 + 2 + 2
}

test "a word can be dragged to another place in the chant" {
  tab = open_tab("/")
  pick(tab, "in your magpie")
  tab.drag(css(".word .text", text: "magpie"), css(".word .text", text: "in"))
  wait(5s)
  expect chant_of(tab) == "magpie in your"
  expect stage_of(tab).ends_with("Fallen: PIL.")
}

test "the keys move a word too, unless Escape interrupts them" {
  tab = open_tab("/")
  pick(tab, "in magpie your")
  (last_key, expected) = each(("space", "magpie in your"), ("escape", "in magpie your"))
  tab.press_in(css(".sung li:first-child > button"), "space")
  tab.press("right")
  tab.press(last_key)
  expect chant_of(tab) == expected
}

test "removing a word can finish a job, and the words after it go back to the tray" {
  tab = open_tab("/")
  pick(tab, "magpie bee in your cherry pie tea")
  tab.click("Remove bee")
  expect chant_of(tab) == "magpie in your cherry pie" and tab.count(css(".fortune")) == 0
  wait(10s)
  expect stage_of(tab).ends_with("Fallen: PILOT.") and remark_of(tab) == "You'll be a PILOT!"
  expect tab.texts(css(".won")) == ["★"]
  tab.click("Take back")
  expect tab.is_enabled(tile("tea"))
}

const question = "Rub out your unfinished chant?"

test "Rub out asks before it loses words that the player made up" {
  tab = open_tab("/?circle=1")
  write(tab, "Granny is very speedy")
  tab.click("Rub out")
  expect tab.is_visible(question)
  tab.press("backspace")
  if each(true, false) { tab.click("Keep it") } else { tab.press("escape") }
  for _ in 0..2 {
    expect not tab.is_visible(question) and chant_of(tab) == "Granny is very speedy"
    expect stage_of(tab).ends_with("Fallen: PILO.")
    tab.reload()
  }

  tab.click("Rub out")
  tab.click("Rub it out")
  for _ in 0..2 {
    expect chant_of(tab) == "" and goal_of(tab) == "PILOT"
    expect stage_of(tab) == all_standing
    tab.reload()
  }
}

test "a tray chant or a finished one is rubbed out at once" {
  tab = open_tab("/?circle=1")
  pick(tab, "magpie in")
  tab.click("Rub out")
  expect chant_of(tab) == "" and not tab.is_visible(question)
  write(tab, "Granny is very speedy too")
  tab.click("Rub out")
  expect chant_of(tab) == "" and not tab.is_visible(question)
  tab.click("My chant book")
  expect tab.texts(css(".album blockquote")) == ["Granny is very speedy too!"]
}

test "Take back and removing one word don't ask" {
  tab = open_tab("/?circle=1")
  write(tab, "Granny is very")
  tab.click("Take back")
  tab.click("Remove Granny")
  expect chant_of(tab) == "is" and not tab.is_visible(question)
}

test "a chant that has used up its circle and spelled nothing is unfinished, so Rub out asks" {
  tab = open_tab("/?circle=2")
  write(tab, "b c d e f g h")
  expect stage_of(tab).starts_with("In counting order: none.")
  tab.click("Rub out")
  expect tab.is_visible(question)
}
