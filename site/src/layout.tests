// These run in a real browser, with its real Web Audio.
import test_tabs { css, open_tab, wait }
import ./player { pick }

with test_tabs

test "the biggest circle and its fortune fit every width of screen" {
  set_time_limit(120s)
  tab = open_tab("/?circle=12")
  pick(tab, "a shiny twinkling raccoon flew past the silver new moon")
  for width in [320, 390, 700, 920, 1280] {
    tab.resize(width, 800)
    wait(1s)
    expect not tab.overflows_horizontally(css("html"))
    expect not tab.overflows_horizontally(css(".controls"))
    expect not tab.bounding_box(css(".stage")).overlaps(tab.bounding_box(css(".fortune h2")))
  }
}

test "fallen letters lie under the circle, from left to right in the order that they fell" {
  tab = open_tab("/")
  tab.set_reduced_motion(true)
  pick(tab, "bee in your cherry tea")
  boxes =
    ["B", "A", "K", "E", "R"].map(letter => tab.bounding_box(css("[data-letter={letter}] .glyph")))
  lowest_standing = tab.bounding_box(css("[data-letter=P] circle"))
  expect boxes.all(box => box.y > lowest_standing.y + lowest_standing.height)
  for at in 1..5 { expect boxes[at].x > boxes[at - 1].x + boxes[at - 1].width }
}

test "nothing that's pressed at random breaks the page" {
  set_time_limit(120s)
  tab = open_tab(each("/?circle=2", "/?circle=dragon-wizard-42"))
  tab.run_random_steps(80)
}
