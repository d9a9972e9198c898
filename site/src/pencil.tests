// Writing words of one's own. rewriting.tests has typing over a word of the chant.
import test_tabs { BrowserTab, becomes_true, css, open_tab, wait }
import ./player {
  Ear, chant_of, enter, pen, pencilled_jobs, pick, remark_of, square, stage_of, sung, tile, write,
}
import ./speaker { Speaker }

with test_tabs, Speaker = Ear {}

fn outlook_of(tab: BrowserTab) -> Text { tab.texts(css(".outlook")).join("") }

test "an own chant wins a fortune and a pencil mark, and names a mystery, but leaves the job to do" {
  tab = open_tab("/")
  write(tab, "Granny is very speedy too")
  expect sung() == "Grannyisveryspeedytoo" and sung().size == 21
  expect tab.texts(css(".fortune strong")) == ["PILOT!"]
  expect tab.texts(css(".fortune .primary")) == ["Now try PILOT with the tray"]
  expect pencilled_jobs(tab) == ["PILOT"] and tab.count(css(".won, .pip.spelled")) == 0
  expect tab.name_of(square(1)).ends_with("Teatime, 0 of 3 jobs")

  tab.click("Rub out")
  write(tab, "Sophie will always dazzle")
  expect tab.texts(css(".fortune strong")) == ["POET!"]
  expect tab.texts(css(".fortune .primary")) == ["Now try PILOT"]
  tab.reload()
  expect pencilled_jobs(tab) == ["PILOT", "POET"] and tab.count(css(".tile")) == 10
  tab.click("My chant book")
  expect tab.texts(css(".tally")) == ["2 chants and 0 gold stars"]
  expect tab.texts(css(".album blockquote"))
    == ["Granny is very speedy too!", "Sophie will always dazzle!"]
  expect tab.count(css(".album .pencilled")) == 2 and tab.count(css(".star")) == 0
}

test "typing a word that's in the tray uses its tile, once" {
  tab = open_tab("/")
  pick(tab, "magpie")
  write(tab, "MAGPIE")
  expect outlook_of(tab) == "That word is in your chant already." and chant_of(tab) == "magpie"
  for word in [" IN ", "your", "cherry", "Pie"] {
    expect tab.is_enabled(tile(word.trim().lower_ascii()))
    tab.type(pen, word)
    tab.click("Add")
    expect tab.is_disabled(tile(word.trim().lower_ascii())) and tab.is_focused(pen)
  }

  wait(10s)
  expect chant_of(tab) == "magpie in your cherry pie" and tab.count(css(".word .handwritten")) == 0
  expect tab.texts(css(".won")) == ["★"] and pencilled_jobs(tab).is_empty()
}

test "what isn't a word is refused with the reason, and stays to be corrected" {
  (text, reason) = each(
    ("two words", "Write one word at a time, with no space in it."),
    ("r2d2", "A word can only have the letters A to Z, and an apostrophe."),
    ("Zoë", "A word can only have the letters A to Z, and an apostrophe."),
    ("'tis", "An apostrophe has to come between two letters."),
    ("rock'n'roll", "A word can have only one apostrophe."),
    ("abcdefghijklmnopqrs", "A word can have at most 18 letters."),
    (" ", "Type a word first."),
  )
  tab = open_tab("/")
  enter(tab, text)
  wait(10s)
  expect tab.texts(css(".pencil [role=alert]")) == [reason] and tab.value(pen) == text
  expect chant_of(tab) == "" and sung() == ""
  tab.type(pen, "Zoe")
  expect outlook_of(tab) == "3 letters, which would knock out B."
}

test "a refusal doesn't outlast a change to the chant" {
  tab = open_tab("/")
  pick(tab, "magpie")
  (text, outlook) = each(("Magpie", "6 letters, which would knock out P."), ("", ""))
  tab.type(pen, text)
  tab.click("Add")
  expect tab.count(css(".pencil [role=alert]")) == 1
  tab.click("Take back")
  expect tab.count(css(".pencil [role=alert]")) == 0 and outlook_of(tab) == outlook
}

test "an apostrophe gets no beat, and either kind makes the same word" {
  tab = open_tab("/")
  enter(tab, "you’ll")
  expect becomes_true(2s, () => sung() == "youl")
  expect tab.texts(css(".lyric tspan")) == ["you’l", "l"]
  wait(2s)
  expect sung() == "youll" and stage_of(tab).ends_with("Fallen: A.")
  write(tab, "YOU'LL")
  expect outlook_of(tab) == "That word is in your chant already."
  expect tab.texts(css(".word .handwritten")) == ["you’ll"]
}

test "typing sets off no shortcut" {
  tab = open_tab("/")
  write(tab, "you’ll")
  remark = remark_of(tab)
  for key in ["s", "h", "m", "backspace"] { tab.press(key) }
  wait(5s)
  expect tab.value(pen) == "sh" and chant_of(tab) == "you’ll" and sung() == "youll"
  expect remark_of(tab) == remark and tab.is_visible("Turn the sound off")
}

test "a fortune doesn't take the keys from someone who is still typing" {
  tab = open_tab("/")
  write(tab, "Granny is very speedy")
  enter(tab, "too")
  tab.press("s")
  wait(5s)
  expect outlook_of(tab) == "This chant is over. Rewrite a word, or take one back."
  for _ in 0..2 { tab.press("backspace") }
  expect tab.is_focused(pen) and tab.is_visible(css(".fortune"))
}

test "typing tells the length and the letter, and counts nothing" {
  tab = open_tab("/")
  tab.type(pen, "Granny")
  wait(5s)
  expect outlook_of(tab) == "6 letters, which would knock out P."
  expect stage_of(tab).ends_with("Fallen: none.") and sung() == ""
  tab.press("enter")
  expect outlook_of(tab) == "" and tab.value(pen) == ""
}

test "an own chant comes back as it was typed, and is sung from the book" {
  tab = open_tab("/?circle=dragon-wizard-42")
  write(tab, "Bill ate some hot")
  tab.reload()
  expect chant_of(tab) == "Bill ate some hot" and stage_of(tab).ends_with("Fallen: DRAG.")
  write(tab, "chocolate today")
  expect tab.texts(css(".fortune strong")) == ["DRAGON!"]
  tab.reload()
  earlier = sung().size
  tab.click("My chant book")
  tab.click("Sing my own DRAGON")
  wait(15s)
  expect sung()[earlier..] == "Billatesomehotchocolatetoday" and sung().size - earlier == 28
}

test "the page invites a newcomer to write and rewrite, and How to play explains it" {
  tab = open_tab("/")
  expect tab.attribute(pen, "placeholder") == "Write your own word"
  pick(tab, "magpie")
  expect tab.attribute(pen, "placeholder") == "Write a word, or press one to rewrite"
  tab.click("How to play")
  expect tab.has_text(css(".help"), "press any word of the chant to rewrite it")
}
