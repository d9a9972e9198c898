// Typing over a word of the chant.
import test_tabs { css, open_blank_tab, open_tab, wait }
import ./player {
  Ear, chant_of, pen, pick, pick_quickly, rewrite, square, stage_of, sung, tile, write,
}
import ./speaker { Speaker }

with test_tabs, Speaker = Ear {}

test "a win can be mended with own words, which leaves its star and its chant in the book" {
  tab = open_tab("/")
  pick(tab, "magpie in your cherry pie")
  expect tab.texts(css(".fortune .sticker")) == ["★"]
  rewrite(tab, "cherry", "Daddy's")
  expect tab.count(css(".fortune")) == 0
  wait(5s)
  expect sung()[21..] == "Daddyspie" and tab.texts(css(".fortune strong")) == ["PILOT!"]

  rewrite(tab, "pie", "Sky")
  wait(5s)
  expect tab.texts(css(".fortune blockquote p")) == ["Magpie,", "In your Daddy's Sky!"]
  expect not tab.has_text(css(".fortune"), "★")
  expect tab.texts(css(".won")) == ["★"] and tab.count(css("[aria-pressed=true] .pencil-mark")) == 1

  tab.click("My chant book")
  expect tab.texts(css(".album h3")) == ["✈️ PILOT ★", "✈️ PILOT"]
  expect tab.texts(css(".album blockquote p"))
    == ["Magpie,", "In your cherry pie!", "Magpie,", "In your Daddy's Sky!"]
  (button, letters) =
    each(("Sing PILOT", "magpieinyourcherrypie"), ("Sing my own PILOT", "magpieinyourDaddysSky"))
  earlier = sung().size
  tab.click(button)
  wait(10s)
  expect sung()[earlier..] == letters
}

test "a rewrite is looked at from the word's own place, and cancelling changes nothing" {
  tab = open_tab("/")
  write(tab, "Granny sat")
  tab.type(pen, "half")
  tab.click("Rewrite sat")
  tab.type("New word for sat", "is")
  expect tab.texts(css(".outlook")) == ["2 letters, which would knock out I."]
  if each(true, false) { tab.click("Cancel") } else { tab.press("escape") }
  wait(5s)
  expect chant_of(tab) == "Granny sat" and stage_of(tab).ends_with("Fallen: PK.")
  expect sung() == "Grannysat" and tab.value(pen) == "half" and tab.is_focused("Rewrite sat")
}

test "a word can be rewritten by the keys alone, since typing replaces it" {
  tab = open_tab("/")
  pick(tab, "magpie bee your")
  tab.press_in("Rewrite bee", "enter")
  expect tab.value("New word for bee") == "bee"
  for key in ["i", "s", "enter"] { tab.press(key) }
  wait(5s)
  expect chant_of(tab) == "magpie is your" and tab.is_focused("Rewrite is")
  expect sung() == "magpiebeeyour" + "isyour" and tab.is_enabled(tile("bee"))
}

test "words can be written and rewritten by touch" {
  tab = open_blank_tab()
  tab.add_touch_screen()
  tab.resize(390, 800)
  tab.visit("/")
  tab.tap(pen)
  for key in ["j", "o"] { tab.press(key) }
  tab.tap("Add")
  tab.tap("Rewrite jo")
  for key in ["b", "e", "n"] { tab.press(key) }
  tab.tap("Rewrite")
  expect chant_of(tab) == "ben"
}

test "a rewrite may change a word's capitals, but not repeat another word" {
  tab = open_tab("/")
  write(tab, "granny in")
  rewrite(tab, "granny", "IN")
  expect tab.texts(css(".pencil [role=alert]")) == ["That word is in your chant already."]
  expect chant_of(tab) == "granny in" and tab.value("New word for granny") == "IN"
  rewrite(tab, "granny", "Granny")
  expect chant_of(tab) == "Granny in"
}

test "rewriting the only own word as a tile makes a tray chant, which earns its star" {
  tab = open_tab("/")
  write(tab, "magpie is your cherry pie")
  expect tab.count(css(".won")) == 0
  rewrite(tab, "is", "In")
  wait(10s)
  expect tab.texts(css(".won")) == ["★"] and tab.count(css(".pencil-mark")) == 1
}

test "a rewrite follows its word as the chant changes, and ends if the word goes" {
  tab = open_tab("/")
  write(tab, "Gran sat here now")
  tab.click("Rewrite here")
  tab.click("Remove Gran")
  tab.type("New word for here", "down")
  tab.click("Rewrite")
  expect chant_of(tab) == "sat down now"
  tab.click("Rewrite now")
  button = each("Take back", "Rub out", square(2))
  tab.click(button)
  if button == "Rub out" { tab.click("Rub it out") }
  expect tab.value(pen) == "" and not tab.is_visible("Cancel")
}

test "a fortune that comes during a rewrite leaves the keys to it" {
  tab = open_tab("/")
  pick_quickly(tab, "magpie in your cherry pie")
  tab.click("Rewrite pie")
  tab.press("backspace")
  wait(10s)
  expect tab.is_visible(css(".fortune")) and tab.is_focused("New word for pie")
}

test "an own word is moved and removed like any other" {
  tab = open_tab("/")
  write(tab, "is Granny sat")
  tab.drag(css(".word .text", text: "Granny"), css(".word .text", text: "is"))
  expect chant_of(tab) == "Granny is sat" and tab.is_visible(pen)
  tab.click("Remove sat")
  wait(5s)
  expect stage_of(tab).ends_with("Fallen: PI.") and not tab.screen().contains("sat")
}
