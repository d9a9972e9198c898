import test_tabs { css, open_blank_tab, open_tab, wait }
import ./player { Ear, chant_of, goal_of, pick, pick_quickly, square }
import ./speaker { Speaker }

with test_tabs, Speaker = Ear {}

test "the fortune waits for the last beat, and sets a rhyming chant out as a couplet" {
  tab = open_tab("/")
  pick_quickly(tab, "magpie in your cherry pie")
  expect tab.count(css(".fortune")) == 0
  wait(7s)
  expect tab.texts(css(".fortune h2, .fortune p")) == [
    "You'll be a PILOT!",
    "You'll eat your lunch above the clouds.",
    "Magpie,",
    "In your cherry pie!",
    "It rhymes! Have a gold star.",
  ]
  tab.click("Now try BAKER")
  expect chant_of(tab) == "" and goal_of(tab) == "BAKER"
}

test "the fortune stays for an encore, and goes when the chant is changed" {
  tab = open_tab("/")
  pick(tab, "bee in your cherry tea")
  tab.click("Sing it")
  wait(1s)
  expect tab.count(css(".fortune")) == 1
  tab.click("Take back")
  expect tab.count(css(".fortune")) == 0
}

test "a rhyme turns a tick into a star, which outlasts a worse chant and a reload" {
  tab = open_tab("/")
  pick(tab, "greedy in your cherry pie")
  expect tab.texts(css(".won")) == ["✓"]
  for words in ["magpie in your cherry pie", "greedy in your cherry pie"] {
    tab.click("Rub out")
    pick(tab, words)
  }

  tab.reload()
  expect tab.texts(css(".won")) == ["★"]
}

type Leaving = other_job | other_circle | rub_out | reload

test "a chant that spells a job is kept, even if the player doesn't wait for the count" {
  tab = open_tab("/")
  pick_quickly(tab, "bee in your cherry tea")
  wait(1s)
  match Leaving.all[each(0..Leaving.all.size)] {
    :other_job => tab.click("PILOT")
    :other_circle => tab.click(square(2))
    :rub_out => tab.click("Rub out")
    :reload => tab.reload()
  }

  tab.click("My chant book")
  expect tab.texts(css(".album blockquote p")) == ["Bee,", "In your cherry tea!"]
}

test "nothing gives a win away until its last beat" {
  tab = open_tab("/")
  pick_quickly(tab, "greedy flea cherry settee")
  wait(4s)
  expect tab.count(css(".won, .pip.spelled")) == 0 and not tab.screen().contains("POET")
  wait(1s)
  expect tab.count(css(".won, .pip.spelled")) == 2 and tab.screen().contains("POET")
}

test "the game can be played when its saved book is damaged, or can't be saved" {
  tab = open_blank_tab()
  tab.store(:local, "chant-book", "not a book")
  tab.visit("/")
  tab.set_storage_full(each(false, true))
  pick(tab, "bee in your cherry tea")
  expect tab.texts(css(".fortune h2")) == ["You'll be a BAKER!"]
}

test "a book from before own words still opens, and an own chant that rhymes adds only a pencil mark" {
  tab = open_blank_tab()
  pilot = `{"circle":"1","job":"PILOT","words":["greedy","in","your","cherry","pie"]}`
  tab.store(:local, "chant-book", `{"fortunes":{"1/PILOT":` + pilot + "}}")
  tab.store(
    :local,
    "drafts",
    `{"1":{"words":["magpie","is","your","cherry"],"wanted":"PILOT","heard":18}}`,
  )
  tab.visit("/")
  expect tab.texts(css(".won")) == ["✓"] and tab.count(css(".pencil-mark")) == 0
  pick(tab, "pie")
  expect tab.texts(css(".fortune blockquote p, .fortune .mark")) == [
    "Magpie,",
    "Is your cherry pie!",
    "Your own chant gets a pencil mark. Ticks and gold stars are won with the tray's words.",
  ]
  expect Speaker.play.calls.last()?.args.sound == :fanfare(false)
  expect tab.texts(css(".won")) == ["✓"] and tab.count(css(".pencil-mark")) == 1
  tab.click("My chant book")
  expect tab.texts(css(".tally")) == ["2 chants and 0 gold stars"]
}
