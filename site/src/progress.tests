// What is found in storage still opens, even if it's from an older page or is damaged.
import test_tabs { css, open_blank_tab }
import ./player { Ear, chant_of, pick, remark_of }
import ./speaker { Speaker }

with test_tabs, Speaker = Ear {}

test "a saved draft opens aimed at the job that was chosen, whichever job its letters begin" {
  tab = open_blank_tab()
  tab.store(:local, "drafts", `{"1":{"words":["bee","in"],"wanted":"PILOT","heard":5}}`)
  tab.visit("/")
  expect chant_of(tab) == "bee in"
    and remark_of(tab) == "BA begins BAKER, not PILOT. Take back 2 words."
}

test "the game can be played when its saved book is damaged, or can't be saved" {
  tab = open_blank_tab()
  tab.store(:local, "chant-book", "not a book")
  tab.visit("/")
  tab.set_storage_full(each(false, true))
  pick(tab, "bee in your cherry tea")
  expect tab.texts(css(".fortune h2")) == ["You'll be a BAKER!"]
}

test "a book from before own words still opens, and an own chant that rhymes adds only a pencil mark" {
  tab = open_blank_tab()
  pilot = `{"circle":"1","job":"PILOT","words":["greedy","in","your","cherry","pie"]}`
  tab.store(:local, "chant-book", `{"fortunes":{"1/PILOT":` + pilot + "}}")
  tab.store(
    :local,
    "drafts",
    `{"1":{"words":["magpie","is","your","cherry"],"wanted":"PILOT","heard":18}}`,
  )
  tab.visit("/")
  expect tab.texts(css(".won")) == ["✓"] and tab.count(css(".pencil-mark")) == 0
  pick(tab, "pie")
  expect tab.texts(css(".fortune blockquote p, .fortune .mark")) == [
    "Magpie,",
    "Is your cherry pie!",
    "Your own chant gets a pencil mark. Ticks and gold stars are won with the tray's words.",
  ]
  expect Speaker.play.calls.last()?.args.sound == :fanfare(false)
  expect tab.texts(css(".won")) == ["✓"] and tab.count(css(".pencil-mark")) == 1
  tab.click("My chant book")
  expect tab.texts(css(".tally")) == ["2 chants and 0 gold stars"]
}
