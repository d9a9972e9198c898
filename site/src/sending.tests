// Sending a chant to a friend in another browser. envelope.tests has more on opening one.
import test_tabs { BrowserTab, css, open_tab, wait }
import ./player {
  Ear, all_standing, chant_of, copied_address, hear, pick, square, stage_of, sung, verse_of, write,
}
import ./speaker { Speaker }

with test_tabs, Speaker = Ear {}

fn send_to_friend(tab: BrowserTab, button: Str) -> BrowserTab {
  tab.click(button)
  expect tab.is_visible("The link is copied. Paste it to a friend.")
  open_tab(copied_address(tab), browser: "friend")
}

test "a friend hears a tray chant and gains nothing by it, and can then win with it themselves" {
  tab = open_tab("/")
  pick(tab, "magpie in your cherry pie")
  friend = send_to_friend(tab, "Send")
  expect hear(friend, "Hear it").size == 21
  expect friend.texts(css(".fortune strong, .fortune blockquote p, .fortune .mark")) == [
    "PILOT!",
    "Magpie,",
    "In your cherry pie!",
    "This chant was sent to you, so it's your friend's win.",
  ]
  expect friend.texts(css(".fortune button")) == ["Have a go"]
  expect friend.count(css(".won, .pencil-mark")) == 0
  expect friend.name_of(square(1)).ends_with("Teatime, 0 of 3 jobs")
  friend.click("My chant book")
  expect friend.has_text(css(".tally"), "It's empty so far.")
  friend.click("Close")

  friend.click("Have a go")
  friend.reload()
  wait(10s)
  expect sung().size == 21 + 21 and not friend.is_visible("Hear it")
  expect stage_of(friend) == all_standing
  pick(friend, "magpie in your cherry pie")
  expect friend.texts(css(".fortune strong, .won")) == ["★", "PILOT!"]
}

test "an own chant that spells the mystery job leaves the friend's card a mystery" {
  tab = open_tab("/")
  write(tab, "Sophie will always dazzle")
  friend = send_to_friend(tab, "Send")
  expect hear(friend, "Hear it").size == 22 and friend.texts(css(".fortune strong")) == ["POET!"]
  friend.click("Have a go")
  expect friend.texts(css(".job .name")) == ["PILOT", "BAKER", "Mystery job"]
  expect friend.count(css(".pencil-mark")) == 0 and not friend.screen().contains("POET")
}

test "capitals and apostrophes arrive, in a link that has no space or apostrophe" {
  tab = open_tab("/")
  word = each("Daddy’s", "Daddy's")
  write(tab, "magpie in your {word} Sky")
  friend = send_to_friend(tab, "Send")
  expect tab.copied() is some(link) and [" ", "'", "’", "%"].all(it => not link.contains(it))
  expect hear(friend, "Hear it") == "magpieinyourDaddysSky"
  expect verse_of(friend) == ["Magpie,", "In your {word} Sky!"]
  friend.press("backspace")
  expect chant_of(friend) == "magpie in your {word} Sky" and hear(friend, "Sing it").size == 21
}

test "the book sends a chant in its own circle, wherever the sender is" {
  tab = open_tab("/?circle=dragon-wizard-42")
  pick(tab, "with big knee one pineapple agree")
  tab.click("Rub out")
  write(tab, "Bill ate some hot chocolate today")
  tab.click(square(1))
  tab.click("My chant book")
  (button, words) = each(
    ("Send my own DRAGON", "Bill ate some hot chocolate today"),
    ("Send DRAGON", "with big knee one pineapple agree"),
  )
  friend = send_to_friend(tab, button)
  expect stage_of(friend) == "In counting order: W N G D I O R Z N G A. Fallen: none."
  expect hear(friend, "Hear it").size == 28 and chant_of(friend) == words
  expect friend.texts(css(".fortune strong")) == ["DRAGON!"]

  // That button still copies a link to the circle alone.
  friend.click("Copy link")
  expect copied_address(friend) == "/?circle=dragon-wizard-42"
}

test "a chant can be sent, heard and put away by the keyboard alone" {
  tab = open_tab("/")
  pick(tab, "bee in your cherry tea")
  tab.press("shift+tab")
  expect tab.is_focused("Send")
  tab.press("enter")
  friend = open_tab(copied_address(tab), browser: "friend")
  friend.press("enter")
  friend.press("s")
  expect verse_of(friend) == ["Bee,", "In your cherry tea!"]
  friend.press("enter")
  expect chant_of(friend) == "" and friend.address() == "/?circle=1"
}

test "How to play mentions sending" {
  tab = open_tab("/")
  tab.click("How to play")
  expect tab.has_text(css(".help"), "Press Send on your fortune")
}
