// What is found in storage still opens, even if it's from an older page or is damaged.
import test_tabs { css, open_blank_tab, open_tab, wait }
import ./player { Ear, chant_of, pick, remark_of, square, stage_of, sung }
import ./speaker { Speaker }

with test_tabs, Speaker = Ear {}

// If this changes, what people have already saved may no longer open.
test "a draft and its count are stored under these keys, with these fields" {
  tab = open_tab("/")
  pick(tab, "magpie")
  pick(tab, "in")
  expect tab.stored(:local, "drafts")
    == `{"1":{"words":["magpie","in"],"wanted":"PILOT","heard":6}}`
  expect tab.stored(:local, "chant-counts") == `{"1":{"words":["magpie","in"],"heard":8}}`
}

test "a chant goes on from its saved count if that's of the same words, and else from its draft's" {
  (stored, fallen, unsung) = each(
    (some(`{"1":{"words":["magpie","in"],"heard":8}}`), "PI", ""),
    (some(`{"1":{"words":["bee","your"],"heard":3}}`), "P", "in"),
    (none, "P", "in"),
  )
  tab = open_blank_tab()
  tab.store(:local, "drafts", `{"1":{"words":["magpie","in"],"wanted":"PILOT","heard":6}}`)
  if stored is some(text) { tab.store(:local, "chant-counts", text) }
  tab.visit("/?circle=2")
  tab.click(square(1))
  expect stage_of(tab).ends_with("Fallen: {fallen}.")
  wait(5s)
  expect sung() == unsung and stage_of(tab).ends_with("Fallen: PI.")
}

test "a saved draft opens aimed at the job that was chosen, whichever job its letters begin" {
  tab = open_blank_tab()
  tab.store(:local, "drafts", `{"1":{"words":["bee","in"],"wanted":"PILOT","heard":5}}`)
  tab.visit("/")
  expect chant_of(tab) == "bee in"
    and remark_of(tab) == "BA begins BAKER, not PILOT. Take back 2 words."
}

test "the game can be played when its saved book is damaged, or can't be saved" {
  tab = open_blank_tab()
  tab.store(:local, "chant-book", "not a book")
  tab.visit("/")
  tab.set_storage_full(each(false, true))
  pick(tab, "bee in your cherry tea")
  expect tab.texts(css(".fortune h2")) == ["You'll be a BAKER!"]
}

test "a book from before own words still opens, and an own chant that rhymes adds only a pencil mark" {
  tab = open_blank_tab()
  pilot = `{"circle":"1","job":"PILOT","words":["greedy","in","your","cherry","pie"]}`
  tab.store(:local, "chant-book", `{"fortunes":{"1/PILOT":` + pilot + "}}")
  tab.store(
    :local,
    "drafts",
    `{"1":{"words":["magpie","is","your","cherry"],"wanted":"PILOT","heard":18}}`,
  )
  tab.visit("/")
  expect tab.texts(css(".won")) == ["✓"] and tab.count(css(".pencil-mark")) == 0
  pick(tab, "pie")
  expect tab.texts(css(".fortune blockquote p, .fortune .mark")) == [
    "Magpie,",
    "Is your cherry pie!",
    "Your own chant gets a pencil mark. Ticks and gold stars are won with the tray's words.",
  ]
  expect Speaker.play.calls.last()?.args.sound == :fanfare(false)
  expect tab.texts(css(".won")) == ["✓"] and tab.count(css(".pencil-mark")) == 1
  tab.click("My chant book")
  expect tab.texts(css(".tally")) == ["2 chants and 0 gold stars"]
}
