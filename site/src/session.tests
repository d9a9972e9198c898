// Plays at random, and after each step compares what's shown and sung with a plain model.
import random { Rng }
import test_tabs { BrowserTab, css, open_tab, wait }
import ./circles { playground }
import ./player {
  Ear, card, chant_of, enter, goal_of, leave_field, pen, remark_of, rewrite, square, stage_of, tile,
}
import ./speaker { Speaker }

with test_tabs, Speaker = Ear {}

// The second circle is the smallest, so words go round it, and chants use it up.
const puzzle = playground[1].puzzle

const jobs: List<Text> = ["VET", "CHEF", "THIEF"]

// This counts with a queue of letters, and shares no code with the game.
data Model {
  words: List<Text> = [],
  heard: Int = 0,
  goal: Int = 0,
  ticked: Set<Int> = Set(),
  pencilled: Set<Int> = Set(),
}

// Some of these are the same word as each other, or as a tile.
const typings: List<Text> = [
  "I", "i", "Jo", "we'd", "WE’D", "wed", "Gran", "you’ll", "Daddy's", "Cat", "BABOON", "Tiny",
  "characteristically",
]

fn bare(word: Str) -> Text { word.replace("'", "").replace("’", "") }
fn folded(word: Str) -> Text { word.upper_ascii().replace("'", "’") }

fn word_typed(text: Text) -> Text {
  if puzzle.tray.has(text.lower_ascii()) { text.lower_ascii() } else { text }
}

// The letters that are left after some words, in counting order, and those that have fallen.
fn count(words: [Text]) -> (List<Char>, Text) {
  var queue = copy puzzle.letters, fallen = ""
  for word in words {
    for _ in 1..bare(word).size {
      front = queue.remove(0)
      queue.push(front)
    }

    fallen.push_char(queue.remove(0))
  }

  (queue, fallen)
}

fn Model.letters(self) -> Text { bare(@words.join("")) }

fn Model.is_won(self) -> Bool { jobs.has(count(@words).1) }

fn Model.can_add(self, word: Text) -> Bool {
  not @words.map(folded).has(folded(word)) and not @is_won() and @words.size < puzzle.letters.size
}

fn Model.add(edit self, word: Text) {
  if @can_add(word) { @words.push(word) }
  @goal = jobs.find(count(@words).1) else return
  if @words.all(it => puzzle.tray.has(it)) {
    _ = @ticked.add(@goal)
  } else {
    _ = @pencilled.add(@goal)
  }
}

fn Model.rub_out(edit self) { self = Model { ..self, words: [], heard: 0 } }

fn Model.replace(edit self, at: Int, new_words: [Text]) {
  later = new_words + @words[at + 1..]
  @words.truncate(at)
  @heard = min(@heard, @letters().size)
  for word in later { @add(word) }
}

fn Model.stage(self) -> Text {
  var sung = copy @words
  while bare(sung.join("")).size > @heard { _ = sung.pop() }
  (standing, fallen) = count(sung)
  order = if standing.is_empty() { "none" } else { standing.map(letter => "{letter}").join(" ") }
  "In counting order: {order}. Fallen: {if fallen.is_empty() { "none" } else { fallen }}."
}

type Step =
  | pick
  | known_chant
  | choose
  | remove
  | rub_out
  | sing_or_skip
  | pause
  | leave
  | write
  | mend

const odds: List<Step> = [
  :pick, :pick, :pick, :pick, :known_chant, :choose, :choose, :remove, :remove, :rub_out,
  :sing_or_skip, :pause, :pause, :pause, :leave,
]

const writer_odds: List<Step> =
  odds + [:write, :write, :write, :mend, :mend, :mend, :known_chant, :rub_out]

fn take_step(tab: BrowserTab, step: Step, edit model: Model, edit rng: Rng) {
  match step {
    :pick => pick(tab, edit model, puzzle.tray[rng.below(puzzle.tray.size)])
    :known_chant => for word in puzzle.jobs[rng.below(3)].known.words {
      pick(tab, edit model, word)
    }
    :choose => {
      if model.is_won() { model.rub_out() }
      model.goal = rng.below(3)
      tab.click(card(model.goal))
    }
    :remove => if not model.words.is_empty() {
      at = rng.below(model.words.size)
      tab.click("Remove {model.words[at]}")
      model.replace(at, [])
    }
    :rub_out => if not model.words.is_empty() {
      tab.click("Rub out")
      is_asked = not model.is_won() and model.words.any(word => not puzzle.tray.has(word))
      expect tab.is_visible("Rub it out") == is_asked
      is_declined = is_asked and rng.below(3) == 0
      if is_asked {
        tab.click(if is_declined { "Keep it" } else { "Rub it out" })
      }

      if not is_declined { model.rub_out() }
    }
    :sing_or_skip => {
      tab.press("s")
      model.heard = if model.heard < model.letters().size { model.letters().size } else { 0 }
    }
    :pause => listen(edit model, 140ms * rng.below(30))
    :leave => {
      leave_and_return(tab, edit rng)
      if model.is_won() { model.rub_out() }  // A finished chant has gone into the book.
    }
    :write => {
      text = typings[rng.below(typings.size)]
      enter(tab, text)
      expect (tab.value(pen) == "") == model.can_add(word_typed(text))
      model.add(word_typed(text))
      leave_field(tab)
    }
    :mend => if not model.words.is_empty() { mend(tab, edit model, edit rng) }
  }
}

// Half of the time the new word is as long as the old, so that a finished chant still wins.
fn mend(tab: BrowserTab, edit model: Model, edit rng: Rng) {
  at = rng.below(model.words.size)
  old_word = copy model.words[at]
  text = if rng.below(2) == 0 {
    "Z".repeat(bare(old_word).size)
  } else {
    copy typings[rng.below(typings.size)]
  }

  rewrite(tab, old_word, text)
  is_repeat = model.words.any(word => word != old_word and folded(word) == folded(text))
  expect tab.is_visible("Cancel") == is_repeat
  if is_repeat {
    tab.click("Cancel")
  } else if word_typed(text) != old_word {
    model.replace(at, [word_typed(text)])
  }
}

fn leave_and_return(tab: BrowserTab, edit rng: Rng) {
  is_hop = rng.below(2) == 0
  if is_hop { tab.click(square(3 + rng.below(10))) }
  if not is_hop or rng.below(2) == 0 { tab.reload() }
  if is_hop { tab.click(square(2)) }
}

fn pick(tab: BrowserTab, edit model: Model, word: Text) {
  if model.can_add(word) { tab.click(tile(word)) }
  model.add(word)
}

// Each beat that's played has to be the chant's next letter.
fn listen(edit model: Model, time: Duration) {
  earlier = Speaker.play.calls.size
  wait(time)
  for call in Speaker.play.calls[earlier..] {
    :beat(note) = call.args.sound else continue
    expect model.letters().bytes.get(model.heard) == note.letter
    model.heard += 1
  }
}

// This runs in Chromium, where a few long sessions cost far less than many generated ones.
test "the circle shows just what has been sung, whenever the chant is changed" {
  set_time_limit(120s)
  tab = open_tab("/?circle=2")
  var model = Model {}, rng = random.new(each(0..4))
  steps = each(odds, writer_odds)
  for _ in 0..64 {
    take_step(tab, steps[rng.below(steps.size)], edit model, edit rng)
    expect chant_of(tab) == model.words.join(" ") and stage_of(tab) == model.stage()
    expect tab.attribute(card(model.goal), "aria-pressed") == "true"
    expect remark_of(tab).contains("Rich man, poor man") == (goal_of(tab) == "Mystery job")
    if model.heard == model.letters().size {
      expect tab.is_visible(css(".fortune")) == model.is_won()
      for job in 0..3 {
        expect tab.is_visible(card(job, part: ".won")) == model.ticked.has(job)
        expect tab.is_visible(card(job, part: ".pencil-mark")) == model.pencilled.has(job)
      }
    }
  }

  listen(edit model, 15s)
  expect model.heard == model.letters().size and stage_of(tab) == model.stage()
}
