import test_tabs { css, open_tab, role, wait }
import ./player { Ear, chant_of, goal_of, pick, pick_quickly }
import ./speaker { Speaker }

with test_tabs, Speaker = Ear {}

test "the fortune waits for the last beat, and sets a rhyming chant out as a couplet" {
  tab = open_tab("/")
  pick_quickly(tab, "magpie in your cherry pie")
  expect tab.count(css(".fortune")) == 0
  wait(7s)
  expect tab.texts(css(".fortune h2, .fortune p")) == [
    "You'll be a PILOT!",
    "You'll eat your lunch above the clouds.",
    "Magpie,",
    "In your cherry pie!",
    "It rhymes! Have a gold star.",
  ]
  tab.click("Now try BAKER")
  expect chant_of(tab) == "" and goal_of(tab) == "BAKER"
}

test "the fortune stays for an encore, and goes when the chant is changed" {
  tab = open_tab("/")
  pick(tab, "bee in your cherry tea")
  tab.click("Sing it")
  wait(1s)
  expect tab.count(css(".fortune")) == 1
  tab.click("Take back")
  expect tab.count(css(".fortune")) == 0
}

test "a rhyme turns a tick into a star, which outlasts a worse chant and a reload" {
  tab = open_tab("/")
  pick(tab, "greedy in your cherry pie")
  expect tab.texts(css(".won")) == ["✓"]
  for words in ["magpie in your cherry pie", "greedy in your cherry pie"] {
    tab.click("Rub out")
    pick(tab, words)
  }

  tab.reload()
  expect tab.texts(css(".won")) == ["★"]
}

test "nothing gives a win away until its last beat" {
  tab = open_tab("/")
  pick_quickly(tab, "greedy flea cherry settee")
  wait(4s)
  expect tab.count(css(".won, .pip.spelled")) == 0 and not tab.screen().contains("POET")
  wait(1s)
  expect tab.count(css(".won, .pip.spelled")) == 2 and tab.screen().contains("POET")
}

test "a homemade circle's last fortune leads to Make a circle, and is still there after Cancel" {
  tab = open_tab("/?circle=dragon-wizard-42")
  pick(tab, "with big knee one pineapple agree")
  tab.click("Now try WIZARD")
  pick(tab, "a with air one butterscotch stair")
  expect tab.texts(css(".fortune .primary")) == ["Make your own"]
  tab.click("Make your own")
  expect tab.is_visible(role(:dialog, "Make a circle"))
  tab.click("Cancel")
  expect tab.count(role(:dialog)) == 0 and tab.texts(css(".fortune strong")) == ["WIZARD!"]
  expect chant_of(tab) == "a with air one butterscotch stair"
}
