// The goal is the player's to choose.
import test_tabs { css, open_tab, wait }
import ./player { Ear, chant_of, goal_of, pick, pick_quickly, remark_of, stage_of }
import ./speaker { Speaker }

with test_tabs, Speaker = Ear {}

const astron = "a shiny satellite whizzed into the"

test "spelling another job still wins, and makes that the goal" {
  tab = open_tab("/")
  pick(tab, "magpie flea")
  expect goal_of(tab) == "PILOT" and not tab.screen().contains("POET")
  pick(tab, "cherry settee")
  expect remark_of(tab) == "You'll be a POET!" and tab.texts(css(".won")) == ["★"]
  tab.click("Take back")
  expect goal_of(tab) == "POET" and remark_of(tab) == "POE… Now knock out T."
  tab.click("Rub out")
  expect goal_of(tab) == "POET"
}

test "choosing the mystery job shows its clue, and leaves the chant as it was" {
  tab = open_tab("/?circle=12")
  pick(tab, astron)
  played = Speaker.play.calls.size
  tab.click("Mystery job")
  expect chant_of(tab) == astron and stage_of(tab).ends_with("Fallen: ASTRON.")
  expect tab.is_visible("Your clue, for 5 letters: You'll work just one night a year.")
  expect tab.is_visible(
    "ASTRON begins ASTRONAUT and ASTRONOMER, not the mystery job. Take back 6 words."
  )
  wait(10s)
  tab.click("ASTRONAUT")
  expect chant_of(tab) == astron and remark_of(tab) == "ASTRON… Now knock out A."
  wait(10s)
  expect Speaker.play.calls.size == played
}

test "the clue stays up during a count, beside a hint, and after a wrong letter" {
  tab = open_tab("/")
  clue = "Your clue, for 4 letters: You'll spend your time on verse and rhyme."
  tab.click("Mystery job")
  tab.click("Hint")
  expect tab.is_visible(clue) and tab.is_visible("Psst! Try “greedy”.")
  pick_quickly(tab, "bee")
  expect tab.is_visible(clue) and tab.is_visible("What will I be? Count and see…")
  wait(2s)
  expect tab.is_visible(clue) and tab.count(css(".wrong")) == 1
}
