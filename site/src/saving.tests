// What a player has made is still there when they come back to it.
import test_tabs { css, open_tab, wait }
import ./circles { playground }
import ./homemade { circle_from_id }
import ./player { Ear, chant_of, goal_of, pick, pick_quickly, remark_of, square, stage_of }
import ./speaker { Speaker }

with test_tabs, Speaker = Ear {}

test "an unfinished chant outlasts a reload, or a look at the next circle" {
  tab = open_tab("/")
  tab.click("Mystery job")
  pick(tab, "greedy")
  if each(true, false) {
    tab.reload()
  } else {
    tab.press_in(square(1), "right")
    expect chant_of(tab) == ""
    tab.press("left")
  }

  expect chant_of(tab) == "greedy" and stage_of(tab).ends_with("Fallen: P.")
  expect remark_of(tab).starts_with("Your clue")
}

test "a long chant comes back whole after a reload" {
  tab = open_tab("/?circle=12")
  words = "a shiny satellite whizzed into the silver twinkling"
  pick(tab, words)
  tab.reload()
  expect chant_of(tab) == words and stage_of(tab).ends_with("Fallen: ASTRONAU.")
}

test "a homemade circle's chant comes back after a reload, or a hop and Back" {
  tab = open_tab("/?circle=dragon-wizard-42")
  pick(tab, "knee air")
  if each(true, false) {
    tab.reload()
  } else {
    tab.click(square(2))
    tab.back()
  }

  expect chant_of(tab) == "knee air" and stage_of(tab).ends_with("Fallen: DR.")
}

const homemade_ids: List<Text> = ["dragon-wizard-42", "lumberjack-physicist-7"]

test "in every circle, a chant and its goal outlast a reload, and a hop away and back" {
  set_time_limit(120s)
  ids = playground.map(circle => copy circle.id) + homemade_ids
  at = each(0..ids.size)
  id = ids[at]
  puzzle = (circle_from_id(id) else panic("it's a circle")).puzzle
  known = puzzle.jobs[0].known.words
  tab = open_tab("/?circle={id}")
  pick_quickly(tab, known[..known.size - 1].join(" "))
  tab.click("Skip")
  tab.click(puzzle.jobs[1].name)
  left = (chant_of(tab), stage_of(tab), goal_of(tab))

  tab.reload()
  expect (chant_of(tab), stage_of(tab), goal_of(tab)) == left
  tab.click(square(if id == "1" { 2 } else { 1 }))
  expect chant_of(tab) == ""
  if homemade_ids.has(id) { tab.back() } else { tab.click(square(at + 1)) }
  expect (chant_of(tab), stage_of(tab), goal_of(tab)) == left
}

test "a count that was left halfway goes on from its next beat" {
  tab = open_tab("/")
  pick_quickly(tab, "magpie in")
  wait(760ms)
  tab.click(square(2))
  tab.click(square(1))
  wait(5s)
  expect stage_of(tab).ends_with("Fallen: PI.") and Speaker.play.calls.size == 8
}

test "the book asks before it sings over an unfinished chant, even one in another circle" {
  tab = open_tab("/")
  pick(tab, "bee in your cherry tea")
  tab.click("Now try PILOT")
  pick(tab, "magpie in")
  if each(true, false) { tab.click(square(2)) }
  tab.click("My chant book")
  tab.click("Sing BAKER")
  expect tab.is_visible("Rub out your unfinished chant?")
  (answer, words) = each(("Keep it", "magpie in"), ("Rub out and sing", "bee in your cherry tea"))
  tab.click(answer)
  if answer == "Keep it" { tab.click("Close") }
  tab.click(square(1))
  expect chant_of(tab) == words
}

test "the goal outlasts a reload, even if there's no chant to come back to" {
  tab = open_tab("/")
  tab.click("BAKER")
  tab.reload()
  expect goal_of(tab) == "BAKER"
  pick(tab, "greedy flea cherry settee")
  tab.reload()
  expect goal_of(tab) == "POET" and chant_of(tab) == ""
}

type Leaving = other_job | other_circle | rub_out | reload

test "a chant that spells a job is kept, even if the player doesn't wait for the count" {
  tab = open_tab("/")
  pick_quickly(tab, "bee in your cherry tea")
  wait(1s)
  match Leaving.all[each(0..Leaving.all.size)] {
    :other_job => tab.click("PILOT")
    :other_circle => tab.click(square(2))
    :rub_out => tab.click("Rub out")
    :reload => tab.reload()
  }

  tab.click("My chant book")
  expect tab.texts(css(".album blockquote p")) == ["Bee,", "In your cherry tea!"]
}
