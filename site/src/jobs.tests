// The goal is the player's to choose.
import test_tabs { css, open_tab }
import ./player { Ear, chant_of, goal_of, pick, remark_of }
import ./speaker { Speaker }

with test_tabs, Speaker = Ear {}

const astron = "a shiny satellite whizzed into the"

test "a word that begins another job doesn't change the goal, or what Hint works toward" {
  tab = open_tab("/?circle=12")
  pick(tab, "{astron} flew")
  expect goal_of(tab) == "ASTRONAUT"
  tab.click("Hint")
  expect remark_of(tab) == "Psst! Take back 1 word, and try another way."
  tab.click("ASTRONOMER")
  expect chant_of(tab) == "{astron} flew" and remark_of(tab) == "ASTRONO… Now knock out M."
}

test "spelling another job still wins, and makes that the goal" {
  tab = open_tab("/")
  pick(tab, "magpie flea")
  expect goal_of(tab) == "PILOT" and not tab.screen().contains("POET")
  pick(tab, "cherry settee")
  expect remark_of(tab) == "You'll be a POET!" and tab.texts(css(".won")) == ["★"]
  tab.click("Take back")
  expect goal_of(tab) == "POET" and remark_of(tab) == "POE… Now knock out T."
  tab.click("Rub out")
  expect goal_of(tab) == "POET"
}
