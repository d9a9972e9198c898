// These run in a real browser, with its real Web Audio.
import test_tabs { BoundingBox, BrowserTab, css, open_blank_tab, open_tab, wait }
import ./circles { playground }
import ./speaker { Speaker }
import ./player {
  Ear, chant_of, copied_address, hear, pen, pick, pick_quickly, rewrite, stage_of, sung, write,
}

with test_tabs

test "the biggest circle and its fortune fit every width of screen" {
  set_time_limit(120s)
  tab = open_tab("/?circle=12")
  pick(tab, "a shiny twinkling raccoon flew past the silver new moon")
  for width in [320, 390, 700, 920, 1280] {
    tab.resize(width, 800)
    wait(1s)
    expect not tab.overflows_horizontally(css("html"))
    expect not tab.overflows_horizontally(css(".controls"))
    expect not tab.bounding_box(css(".stage")).overlaps(tab.bounding_box(css(".fortune h2")))
  }
}

test "fallen letters lie under the circle, from left to right in the order that they fell" {
  tab = open_tab("/")
  tab.set_reduced_motion(true)
  pick(tab, "bee in your cherry tea")
  boxes =
    ["B", "A", "K", "E", "R"].map(letter => tab.bounding_box(css("[data-letter={letter}] .glyph")))
  lowest_standing = tab.bounding_box(css("[data-letter=P] circle"))
  expect boxes.all(box => box.y > lowest_standing.y + lowest_standing.height)
  for at in 1..5 { expect boxes[at].x > boxes[at - 1].x + boxes[at - 1].width }
}

test "nothing that's pressed at random breaks the page" {
  set_time_limit(120s)
  tab = open_tab(each("/?circle=2", "/?circle=dragon-wizard-42"))
  tab.run_random_steps(80)
}

fn is_inside(inner: BoundingBox, outer: BoundingBox) -> Bool {
  outer.x <= inner.x
    and inner.x + inner.width <= outer.x + outer.width
    and outer.y <= inner.y
    and inner.y + inner.height <= outer.y + outer.height
}

fn open_on_phone(circle: Str) -> BrowserTab {
  tab = open_blank_tab()
  tab.resize(390, 800)
  tab.set_reduced_motion(true)
  tab.visit("/?circle={circle}")
  tab
}

const latest_word = ".sung li:last-child .word"

// The heading is among them, since a test's click scrolls the page if it has to.
fn expect_in_sight(tab: BrowserTab, selector: Str) {
  screen = BoundingBox {
    x: 0.0,
    y: 0.0,
    width: 390.0,
    height: tab.bounding_box(css(".controls")).y,
  }

  boxes = tab.bounding_boxes(css("h1, .job, .stage, {selector}"))
  expect boxes.filter(box => not is_inside(box, screen)) == []
  expect boxes.all(box => boxes.count(other => other.overlaps(box)) == 1)
}

fn expect_all_in_sight(tab: BrowserTab) {
  expect_in_sight(tab, ".coach, .tile, .pencil, {latest_word}")
  expect is_inside(tab.bounding_box(css(latest_word)), tab.bounding_box(css(".lines")))
}

test "a phone shows the biggest circle, all its words and the end of a long chant together" {
  tab = open_on_phone("12")
  pick(tab, "a shiny satellite whizzed into the silver twinkling")
  expect tab.count(css(".tile")) == 17 and tab.texts(css(latest_word)) == ["twinkling"]
  expect_all_in_sight(tab)
}

// The mystery job's clue, over a remark about a wrong letter, is the most that the coach says.
test "a phone shows all that's needed in every circle, and its words stay put and are easy to tap" {
  set_time_limit(120s)
  circle = playground[each(0..12)]
  tab = open_on_phone(circle.id)
  tiles = tab.bounding_boxes(css(".tile"))
  expect tiles.all(box => box.width >= 44.0 and box.height >= 36.0)
  expect tab.bounding_boxes(css(".place circle")).all(box => box.width >= 26.0)

  known = circle.puzzle.jobs[0].known.words
  for word in known[..known.size - 1] {
    pick_quickly(tab, word)
    expect_all_in_sight(tab)
  }

  tab.click("Skip")
  tab.click("Mystery job")
  expect_all_in_sight(tab)
  tab.reload()
  expect_all_in_sight(tab)
  expect tab.bounding_boxes(css(".tile")) == tiles
}

test "on a phone, a long chant scrolls back to its first word, and on again when one is picked" {
  tab = open_on_phone("12")
  pick(tab, "a shiny satellite whizzed into the silver")
  tab.scroll_by(css(".lines"), -2000.0, 0.0)
  wait(1s)
  expect is_inside(tab.bounding_box(css(".sung li:first-child")), tab.bounding_box(css(".lines")))
  pick(tab, "twinkling")
  expect_all_in_sight(tab)
}

test "on a phone, a word can still be dragged along the chant" {
  tab = open_on_phone("12")
  pick(tab, "a shiny satellite whizzed into the")
  tab.drag(css(".word .text", text: "the"), css(".word .text", text: "into"))
  expect chant_of(tab) == "a shiny satellite whizzed the into"
  expect_all_in_sight(tab)
}

fn expect_caption_in_the_clear(tab: BrowserTab) {
  caption = tab.bounding_box(css(".lyric"))
  expect tab.bounding_boxes(css(".steps, .place circle")).filter(box => box.overlaps(caption)) == []
}

test "a phone shows a word of eighteen letters whole, with the biggest circle and all its tiles"
    with Speaker = Ear {} {
  tab = open_on_phone("12")
  write(tab, "characteristically")
  expect sung().size == 18 and stage_of(tab).ends_with("Fallen: N.")
  expect tab.count(css(".tile")) == 17 and tab.texts(css(latest_word)) == ["characteristically"]
  expect_all_in_sight(tab)
  expect_caption_in_the_clear(tab)
}

const widest_word = "WWWWWWWWW’WWWWWWWWW"

test "a long word fits the field, the chant and the circle, at any width" {
  set_time_limit(120s)
  word = each(widest_word, "mmmmmmmmmmmmmmmmmm", "OOOOOOOOOOOOOOOOOO", "hedgehoggedness")
  tab = open_on_phone("lumberjack-physicist-7")
  tab.type(pen, word)
  expect not tab.overflows_horizontally(css("#pencil"))
  tab.press("enter")
  expect_caption_in_the_clear(tab)
  tab.click("Skip")
  tab.click("Rewrite {word}")
  expect not tab.overflows_horizontally(css("#pencil"))
  tab.click("Cancel")
  for width in [320, 390, 700, 920, 1280] {
    tab.resize(width, 800)
    expect not tab.overflows_horizontally(css("html, .lines"))
    expect_caption_in_the_clear(tab)
  }
}

test "the longest word fits the fortune and the book" {
  tab = open_on_phone("3")
  write(tab, "little snake with a {widest_word}")
  tab.resize(each(320, 390, 1280), 800)
  expect not tab.overflows_horizontally(css("html, .fortune blockquote"))
  tab.click("My chant book")
  expect not tab.overflows_horizontally(css(".album, .album article"))
}

test "on a phone, a rewritten word is in sight whole, wherever it is in a long chant" {
  tab = open_on_phone("12")
  pick(tab, "a shiny satellite whizzed into the silver")
  rewrite(tab, each("a", "whizzed", "into", "silver"), "characteristically")
  wait(1s)
  word = tab.bounding_box(css(".text", text: "characteristically"))
  expect is_inside(word, tab.bounding_box(css(".lines")))
}

test "on a phone, the refusal of an empty field pushes nothing out of sight" {
  tab = open_on_phone("12")
  pick(tab, "a")
  tab.click("Add")
  expect_all_in_sight(tab)
}

test "on a phone, what's said about a word stays in sight with its field" {
  tab = open_on_phone("12")
  pick(tab, "a shiny")
  tab.click("Rewrite shiny")
  tab.type("New word for shiny", each("", "Granny", "r2d2"))
  tab.press(each("end", "enter"))
  expect_all_in_sight(tab)
}

// The numbers whose boxes come within a ring. A ring is 15% wider while it's being counted.
fn numbers_touching_rings(tab: BrowserTab) -> List<Text> {
  (numbers, rings) = (tab.texts(css(".steps")), tab.bounding_boxes(css(".place circle")))
  var touching = List<Text>()
  for at, box in tab.bounding_boxes(css(".steps")) {
    for ring in rings {
      (x, y) = (ring.x + ring.width / 2.0, ring.y + ring.height / 2.0)
      (across, down) =
        (x - x.clamp(box.x, box.x + box.width), y - y.clamp(box.y, box.y + box.height))
      if (across * across + down * down).sqrt() <= 1.15 * ring.width / 2.0 {
        touching.push(numbers[at])
      }
    }
  }

  touching
}

test "no number touches a ring in a circle of eighteen letters, on a phone" {
  tab = open_on_phone("lumberjack-physicist-7")
  expect tab.count(css(".steps")) == 18 and numbers_touching_rings(tab) == []
}

// After a word, the numbers of two digits stand at other places.
test "no number touches a ring, in any circle or at any width" {
  set_time_limit(120s)
  ids = playground.map(circle => copy circle.id) + ["lumberjack-physicist-7", "abcdefgh-ijklmno-1"]
  tab = open_on_phone(ids[each(0..ids.size)])
  for width in [320, 390, 700, 1280] {
    tab.resize(width, 800)
    expect numbers_touching_rings(tab) == []
  }

  tab.click(css(".shelf:last-child .tile:last-child"))
  tab.click("Skip")
  tab.resize(390, 800)
  expect numbers_touching_rings(tab) == []
}

const fortune_parts = ".fortune blockquote, .fortune .mark, .fortune button, .lines"

fn friend_on_phone(tab: BrowserTab) -> BrowserTab {
  friend = open_blank_tab(browser: "friend")
  friend.add_touch_screen()
  friend.resize(390, 800)
  friend.set_reduced_motion(true)
  friend.visit(copied_address(tab))
  friend
}

test "on a phone, the biggest circle's chant is sent and heard without scrolling"
    with Speaker = Ear {} {
  set_time_limit(120s)
  tab = open_on_phone("12")
  pick(tab, "a shiny satellite whizzed into the silver twinkling moonlight")
  expect_in_sight(tab, "{fortune_parts}, .sticker, .pencil")
  tab.tap("Send")
  friend = friend_on_phone(tab)
  expect_in_sight(friend, ".envelope h2, .envelope button, .lines")
  expect hear(friend, "Hear it").size == 53
  expect friend.texts(css(".fortune strong, .fortune button")) == ["ASTRONAUT!", "Have a go"]
  expect_in_sight(friend, fortune_parts)
  friend.tap("Have a go")
  expect_in_sight(friend, ".coach, .tile, .pencil")
}

// An own chant's fortune says the most, and its button has the longest label.
test "on a phone, an own chant's fortune is in sight in every circle, for both players" {
  set_time_limit(120s)
  circle = playground[each(0..12)]
  known = circle.puzzle.jobs[0].known.words
  tab = open_on_phone(circle.id)
  pick_quickly(tab, known[..known.size - 1].join(" "))
  tab.click("Skip")
  write(tab, "Z".repeat(known[known.size - 1].size))
  expect tab.has_text(css(".fortune .primary"), "with the tray")
  expect_in_sight(tab, "{fortune_parts}, .pencil")
  tab.tap("Send")
  friend = friend_on_phone(tab)
  friend.tap("Hear it")
  friend.tap("Skip")
  expect_in_sight(friend, fortune_parts)
}

test "a fortune with Send and the longer button leaves the buttons below it where they were" {
  tab = open_tab("/")
  before = tab.bounding_box(css(".controls")).y
  write(tab, "magpie in your cherry Sky")
  expect tab.is_visible("Now try PILOT with the tray")
  expect tab.bounding_box(css(".controls")).y == before
}
