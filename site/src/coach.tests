import test_tabs { css, open_tab }
import ./player { Ear, pick, remark_of, tile }
import ./speaker { Speaker }

with test_tabs, Speaker = Ear {}

test "a hint points to a word, and is forgotten when the chant changes" {
  tab = open_tab("/")
  tab.click("Hint")
  expect remark_of(tab) == "Psst! Try “magpie”." and tab.name_of(css(".hinted")) == tile("magpie")
  pick(tab, "in your")
  expect tab.count(css(".hinted")) == 0
  tab.click("Hint")
  expect remark_of(tab) == "Psst! Take back 2 words, and try another way."
}

test "a hint for one job doesn't stay up for another" {
  tab = open_tab("/")
  tab.click("Hint")
  tab.click("BAKER")
  expect remark_of(tab).ends_with("Knock out B first.")
}

// Once the first S has fallen, the only A needs a word of 1 or 12 letters, and the tray has
// neither.
test "the coach says when no word can reach the next letter" {
  tab = open_tab("/?circle=4")
  pick(tab, "in")
  expect remark_of(tab).starts_with("S… but no word that's left can reach the next letter.")
  tab.click("Take back")
  pick(tab, "salty")
  expect remark_of(tab) == "S… Now knock out A."
}

test "once a job has been spelled, its hints lead to the gold star" {
  tab = open_tab("/")
  pick(tab, "greedy in your cherry")
  tab.click("Hint")
  expect remark_of(tab) == "Psst! Try “pie”."
  pick(tab, "pie")
  tab.click("Take back")
  tab.click("Hint")
  expect remark_of(tab) == "Psst! Take back 1 word, and try another way."
}

test "the coach says how many words have to go" {
  tab = open_tab("/")
  pick(tab, "in magpie bee your")
  expect remark_of(tab) == "LIRP doesn't begin PILOT. Take back 4 words."
  tab.click("Rub out")
  pick(tab, "magpie in bee")
  expect remark_of(tab) == "PIR doesn't begin PILOT. Take back 1 word."
}

test "the coach says when the letters begin another job, and doesn't name a mystery" {
  tab = open_tab("/?circle=12")
  pick(tab, "a shiny satellite whizzed into the flew")
  expect remark_of(tab) == "ASTRONO begins ASTRONOMER, not ASTRONAUT. Take back 1 word."
  tab.visit("/?circle=1")
  pick(tab, "magpie flea")
  expect remark_of(tab) == "PO begins the mystery job, not PILOT. Take back 1 word."
}
