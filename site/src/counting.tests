import test_tabs { css, open_tab, wait }
import ./player { Ear, pick, pick_quickly, remark_of, stage_of }
import ./speaker { Speaker }

with test_tabs, Speaker = Ear {}

test "the count lights each standing letter in turn, and hops over a gap" {
  tab = open_tab("/")
  pick(tab, "in magpie")
  pick_quickly(tab, "cherry")
  var lit = ""
  for _ in 0..20 {
    wait(70ms)
    if tab.count(css(".counted")) == 0 { continue }
    letter = tab.attribute(css(".counted"), "data-letter") else ""
    if not lit.ends_with(letter) { lit += letter }
  }

  expect lit == "KORBT"
  expect stage_of(tab).ends_with("Fallen: LIA.")
}

test "a word is shown as it's sung, and its letter falls only at the end" {
  tab = open_tab("/")
  pick_quickly(tab, "magpie in")
  wait(760ms)
  expect tab.texts(css(".lyric .done")) == ["mag"] and tab.texts(css(".now .text")) == ["magpie"]
  expect stage_of(tab).ends_with("Fallen: none.")
  tab.click("Skip")
  expect stage_of(tab).ends_with("Fallen: PI.")
}

test "a word that's taken back halfway through its count knocks nothing out" {
  tab = open_tab("/")
  pick_quickly(tab, "magpie")
  wait(760ms)
  tab.click("Take back")
  pick(tab, "bee")
  expect stage_of(tab) == "In counting order: T A P E I K O R L. Fallen: B."
}

test "singing a chant stands the letters up, and counts them out again" {
  tab = open_tab("/")
  pick(tab, "bee in your cherry tea")
  tab.click("Sing it")
  expect stage_of(tab).ends_with("Fallen: none.")
  wait(10s)
  expect remark_of(tab) == "You'll be a BAKER!"
}
