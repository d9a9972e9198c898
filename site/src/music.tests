import test_tabs { css, open_tab, wait }
import ./player { Ear, notes, pick, pick_quickly, stage_of, sung, write }

with test_tabs, Speaker = Ear {}

test "every counted letter gets one beat, however quickly the words are picked" {
  tab = open_tab("/")
  pick(tab, "magpie in your cherry pie")
  expect sung() == "magpieinyourcherrypie"
  expect notes().count(note => note.outcome == :falls_right) == 5
  expect Speaker.play.calls.size == 22 and Speaker.play.calls[21].args.sound == :fanfare(true)
}

test "a chant that doesn't rhyme gets the plain fanfare" {
  tab = open_tab("/")
  pick(tab, "greedy in your cherry pie")
  expect Speaker.play.calls[21].args.sound == :fanfare(false)
}

test "the tune and the rope follow the words, and a wrong letter droops" {
  tab = open_tab("/")
  tab.click("BAKER")
  pick(tab, "bee your")
  expect notes().map(note => note.pitch.name).join(" ") == "sol la doh mi mi re sol"
  expect notes().map(note => note.has_slap) == [true, false, true, false, true, false, true]
  expect (notes()[2].outcome, notes()[6].outcome) == (:falls_right, :falls_wrong)
}

test "a word that's taken back stops being sung" {
  tab = open_tab("/")
  pick_quickly(tab, "magpie")
  wait(760ms)
  tab.click("Take back")
  pick(tab, "bee")
  tab.click("Sing it")
  wait(3s)
  expect sung() == "magbeebee"
}

test "with the sound off the count goes on in silence, even after a reload" {
  tab = open_tab("/")
  tab.click("Turn the sound off")
  tab.reload()
  pick(tab, "bee in your cherry tea")
  expect Speaker.play.calls.is_empty() and stage_of(tab).ends_with("Fallen: BAKER.")
  tab.click("Turn the sound on")
  tab.click("Take back")
  pick(tab, "pie")
  expect sung() == "pie"
}

test "removing the word that's being sung goes on to the next, from its first letter" {
  tab = open_tab("/")
  pick_quickly(tab, "magpie bee")
  wait(760ms)
  tab.click("Remove magpie")
  wait(3s)
  expect sung() == "magbee"
}

// In circle 8 no other tile rhymes with "upon", or with "cat".
test "an own word is sung and colored as a rhyme just when the page knows it, and so is its partner" {
  tab = open_tab("/?circle=8")
  write(tab, "Cat upon July SNOW On")
  tab.click("Sing it")
  wait(10s)
  endings = notes().filter(note => note.outcome != :passes).map(note => note.pitch.name)
  expect endings[5..].join(" ") == "doh doh mi doh doh"
  expect [0, 1, 5, 6].map(tone => tab.texts(css(".word.tone-{tone} .text")).join(" "))
    == ["July", "SNOW", "Cat", "upon On"]
  expect tab.texts(css(".tile.tone-1")).has("crow 4")
}
