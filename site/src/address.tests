// What a link opens, and where Back and Forward lead.
import test_tabs { css, open_tab, wait }
import ./player { Ear, all_standing, chant_of, goal_of, link_to, pick, square, stage_of, sung }
import ./rhyme { words_in }
import ./speaker { Speaker }

with test_tabs, Speaker = Ear {}

test "a link that was cut short says so" {
  notice = "That link doesn't lead to a circle, so here's another."
  expect open_tab("/?circle=dragon-wiz").is_visible(notice)
  expect not open_tab("/?circle=dragon-wizard-42").is_visible(notice)
}

const bad_link_notice = "That link doesn't work, so there's no chant to sing."

test "a bad link sings nothing, says so once, and opens as usual" {
  pilot = "magpie in your cherry pie"
  whole = link_to("1", pilot)
  expect not open_tab(whole).is_visible(bad_link_notice)
  tab = open_tab(
    each(
      whole[..whole.size - 5],
      "/?circle=1&chant",
      "/?chant={code_for(words_in(pilot))}",
      link_to("13", pilot),
      link_to("1", "baboon and tablespoon"),
    )
  )
  expect tab.count(css(".toast")) == 1 and tab.is_visible(bad_link_notice)
  wait(10s)
  expect sung() == "" and stage_of(tab) == all_standing and goal_of(tab) == "PILOT"
  pick(tab, "magpie")
  tab.reload()
  expect chant_of(tab) == "magpie" and not tab.is_visible(bad_link_notice)
}

test "Back returns to a homemade circle" {
  tab = open_tab("/")
  tab.click("Make a circle")
  tab.click("Surprise me")
  tab.click("Chalk it")
  made = stage_of(tab)
  tab.click(square(2))
  tab.click(square(3))
  tab.back()
  expect stage_of(tab) == made
  tab.forward()
  expect tab.texts(css(".title")) == ["The Duck Pond"]
}

test "Back returns to a homemade circle without the chant that was sent in it" {
  tab = open_tab(link_to("dragon-wizard-42", "Bill ate some hot chocolate today"))
  tab.click(square(2))
  tab.back()
  for _ in 0..2 {
    expect tab.texts(css(".job .name")) == ["DRAGON", "WIZARD"] and chant_of(tab) == ""
    tab.reload()
  }
}

// Singing from the book puts the homemade circle in two steps of the history, one after the other.
test "Back shows the saved chant and goal, even if it stays in the same circle" {
  tab = open_tab("/?circle=dragon-wizard-42")
  pick(tab, "with big knee one pineapple agree")
  tab.click(square(1))
  tab.click("My chant book")
  tab.click("Sing DRAGON")
  other = open_tab("/?circle=dragon-wizard-42")
  other.click("WIZARD")
  pick(other, "knee air")
  tab.back()
  expect chant_of(tab) == "knee air" and goal_of(tab) == "WIZARD"
}
