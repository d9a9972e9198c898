// When the speaker is woken, and when each sound is due to come out of it.
import test_tabs { css, open_tab, wait }
import ./player { Ear, pick, pick_quickly, stage_of }
import ./speaker { Speaker }
import ./synth { Sound }

with test_tabs, Speaker = Ear {}

// Waits, and returns how many milliseconds from its start each new sound was due to be heard.
fn listen(milliseconds: Int) -> List<Int> {
  earlier = Speaker.play.calls.size
  var due = List<Int>()
  for elapsed in 10..=milliseconds by 10 {
    wait(10ms)
    for call in Speaker.play.calls[earlier + due.size..] {
      due.push(elapsed + call.args.delay.ms())
    }
  }

  due
}

// The rope slaps every 420 ms, a beat between slaps comes 140 ms before the next, and everything
// sounds 40 ms after it's shown.
const bee_your: List<Int> = [460, 740, 880, 1160, 1300, 1580, 1720]

test "the beats keep their rhythm, even if a word is picked during the count" {
  tab = open_tab("/")
  pick_quickly(tab, "bee")
  pause = each(0, 500, 830)
  before = listen(pause)
  pick_quickly(tab, "your")
  expect before + listen(2000).map(due => pause + due) == bee_your
}

test "a count that starts again, after a pause, has the same rhythm" {
  tab = open_tab("/")
  pick(tab, "bee your")
  wait(1m)
  tab.click("Sing it")
  expect listen(2000) == bee_your
}

test "a letter is seen to fall just as its beat is heard" {
  tab = open_tab("/")
  pick_quickly(tab, "bee")
  expect listen(830) == bee_your[..2] and stage_of(tab).ends_with("Fallen: none.")
  expect listen(10) == [50] and stage_of(tab).ends_with("Fallen: B.")
}

test "the fanfare waits for the last beat to die away" {
  tab = open_tab("/?circle=2")
  pick_quickly(tab, "baboon and tablespoon")
  due = listen(5000)
  expect due.size == 19 + 1 and due[19] - due[18] == 410
}

test "Skip leaves the remaining beats unsung" {
  tab = open_tab("/")
  pick_quickly(tab, "bee your")
  expect listen(760) == bee_your[..2]
  tab.click("Skip")
  expect listen(2000).is_empty()
}

// A browser can suspend the sound at any time, and only a click or a key may start it again.
test "a click or a key wakes the speaker in the middle of a count" {
  tab = open_tab("/")
  pick_quickly(tab, "magpie")
  wait(760ms)
  earlier = Speaker.wake.calls.size
  if each(true, false) { tab.press("h") } else { tab.click(css("h1")) }
  expect Speaker.wake.calls.size == earlier + 1
}

data SlowEar {}

SlowEar is Speaker {
  fn wake(self) {}
  fn is_waking(self) -> Bool { true }
  fn play(self, _sound: Sound, _delay: Duration) {}
  fn hush(self) {}
}

test "a count waits up to 3 s for the speaker, unless the sound is off" with Speaker = SlowEar {} {
  tab = open_tab("/")
  pick_quickly(tab, "bee your")
  expect listen(5000) == bee_your.map(due => 3000 + due)
  tab.click("Turn the sound off")
  tab.click("Sing it")
  wait(1700ms)
  expect stage_of(tab).ends_with("Fallen: BE.")
}

type Way = key | tile | sing_it | remove | drag | drop_by_key | book

test "every way of starting a count wakes the speaker" {
  set_time_limit(120s)
  tab = open_tab("/")
  pick(tab, "bee in your cherry tea")
  tab.click("Take back")
  way = Way.all[each(0..Way.all.size)]
  if way == :book {
    tab.click("My chant book")
    tab.click("Sing BAKER")
  }

  if way == :drop_by_key {
    tab.press_in(css(".sung li:first-child > button"), "space")
    tab.press("right")
  }

  earlier = Speaker.wake.calls.size
  match way {
    :key => tab.press("s")
    :tile => tab.click("tea, 3 letters")
    :sing_it => tab.click("Sing it")
    :remove => tab.click("Remove in")
    :drag => tab.drag(css(".word .text", text: "your"), css(".word .text", text: "bee"))
    :drop_by_key => tab.press("space")
    :book => tab.click("Rub out and sing")
  }

  expect tab.is_visible("Skip") and Speaker.wake.calls.size > earlier
}
