import test_tabs { css, open_tab, wait }
import ./player { Ear, pick, stage_of }
import ./speaker { Speaker }

with test_tabs, Speaker = Ear {}

test "an empty book says what it's for" {
  tab = open_tab("/")
  tab.click("My chant book")
  expect tab.has_text(css(".tally"), "It's empty so far.")
}

test "the book has each chant, and sings one in its own circle" {
  tab = open_tab("/?circle=dragon-wizard-42")
  pick(tab, "with big knee one pineapple agree")
  tab.visit("/")
  pick(tab, "greedy in your cherry pie")
  tab.click("My chant book")
  expect tab.texts(css(".tally")) == ["2 chants and 1 gold star"]
  expect tab.texts(css(".album h3")) == ["🌟 DRAGON ★", "✈️ PILOT"]
  expect tab.texts(css(".album blockquote p"))
    == ["With big knee,", "One pineapple agree!", "Greedy in your cherry pie!"]
  played = Speaker.play.calls.size
  tab.click("Sing DRAGON")
  wait(15s)
  expect stage_of(tab).ends_with("Fallen: DRAGON.")
  expect Speaker.play.calls.size - played == 28 + 1  // There are 28 letters, and then the fanfare.
}
