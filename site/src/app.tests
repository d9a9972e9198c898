import test_tabs { css, open_tab, wait }
import ./player { chant_of, goal_of, pick, remark_of, stage_of, tile }

with test_tabs

test "the page opens on the first circle" {
  tab = open_tab("/")
  expect stage_of(tab) == "In counting order: R L B T A P E I K O. Fallen: none."
  expect tab.texts(css(".steps")).join(" ") == "1 2 3 4 5 6 7 8 9 10"
  expect tab.texts(css(".job .name")) == ["PILOT", "BAKER", "Mystery job"]
  expect tab.texts(css(".shelf .words"))
    == ["bee 3 tea 3 flea 4 settee 6", "pie 3 magpie 6", "in 2 your 4 cherry 6 greedy 6"]
}

test "each word knocks out a letter, and the count resumes after it" {
  tab = open_tab("/")
  pick(tab, "magpie in")
  expect stage_of(tab) == "In counting order: K O R L B T A E. Fallen: PI."
  expect remark_of(tab) == "PI… Now knock out L."
  pick(tab, "your cherry pie")
  expect remark_of(tab) == "You'll be a PILOT!"
}

test "README.md's example wins a first job as it's shown there" {
  tab = open_tab("/")
  expect goal_of(tab) == "PILOT"
  for (word, counted, fallen) in [
    ("magpie", "R L B T A P", "P"),
    ("in", "E I", "PI"),
    ("your", "K O R L", "PIL"),
    ("cherry", "B T A E K O", "PILO"),
    ("pie", "R B T", "PILOT"),
  ] {
    expect stage_of(tab).starts_with("In counting order: {counted} ")
    pick(tab, word)
    expect stage_of(tab).ends_with("Fallen: {fallen}.")
  }

  expect tab.texts(css(".fortune h2, .fortune .sticker")) == ["You'll be a PILOT!", "★"]
}

test "a word that's pressed twice is used once" {
  tab = open_tab("/")
  tab.double_click(tile("magpie"))
  tab.press_in(tile("magpie"), "enter")
  expect chant_of(tab) == "magpie"
}

test "a wrong letter is struck through, and stands up again when its word is taken back" {
  tab = open_tab("/")
  pick(tab, "magpie pie")
  expect remark_of(tab) == "PK doesn't begin PILOT. Take back 1 word."
  expect tab.attribute(css(".wrong"), "data-letter") == "K"
  tab.click("Take back")
  expect stage_of(tab) == "In counting order: E I K O R L B T A. Fallen: P."
  expect tab.is_enabled(tile("pie")) and tab.is_disabled(tile("magpie"))
  tab.click("Rub out")
  expect chant_of(tab) == "" and tab.is_disabled("Take back")
}

test "the mystery job gives only its clue until it's spelled" {
  tab = open_tab("/")
  tab.click("Mystery job")
  expect remark_of(tab) == "Your clue, for 4 letters: You'll spend your time on verse and rhyme."
  expect not tab.screen().contains("POET")
  pick(tab, "greedy flea cherry settee")
  expect tab.texts(css(".job .name")) == ["PILOT", "BAKER", "POET"]
}

test "the keys do what the help says, but not while a dialog is open" {
  tab = open_tab("/")
  pick(tab, "magpie in")
  tab.click("How to play")
  tab.press("backspace")
  tab.click("Got it")
  tab.press("backspace")
  expect chant_of(tab) == "magpie"
  tab.press("s")
  expect stage_of(tab).ends_with("Fallen: none.")
  wait(2s)
  tab.press("h")
  expect remark_of(tab) == "Psst! Try “in”."
  tab.press("m")
  expect tab.is_visible("Turn the sound on")
}

test "words that rhyme share a color, and fillers are white" {
  tab = open_tab("/")
  expect [0, 1, 2].map(tone => tab.count(css(".tile.tone-{tone}"))) == [4, 4, 2]
  expect tab.texts(css(".tile.tone-2")) == ["pie 3", "magpie 6"]
}
