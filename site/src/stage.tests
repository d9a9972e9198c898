import test_tabs { BrowserTab, css, open_tab }
import ./chalk { strokes }
import ./player { Ear, pick }
import ./speaker { Speaker }

with test_tabs, Speaker = Ear {}

// P is at the bottom of ten places, so the next is 216 degrees round.
test "the arrow and the number 1 move to the place after the gap" {
  tab = open_tab("/")
  pick(tab, "magpie")
  expect tab.attribute(css(".start"), "transform") == "rotate(216)"
  first = css(".steps", text: "1")
  expect tab.attribute(first, "x") == "-87" and tab.attribute(first, "y") == "120"
}

fn faint_count(tab: BrowserTab, letter: Char) -> Int {
  tab.count(css(".slot .glyph[d='{strokes(letter)}']"))
}

test "the line shows the letters still to fall, or question marks for a mystery" {
  tab = open_tab("/")
  pick(tab, "magpie")
  expect ['P', 'I', 'L', 'O', 'T', '?'].map(it => faint_count(tab, it)) == [0, 1, 1, 1, 1, 0]
  tab.click("Mystery job")
  expect ['O', 'E', 'T', '?'].map(it => faint_count(tab, it)) == [0, 0, 0, 3]
}
