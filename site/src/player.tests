// What the page tests do and read, as a player would.
import test_tabs { BrowserTab, css, wait }
import ./link { code_for }
import ./rhyme { words_in }
import ./speaker { Speaker }
import ./synth { Note, Sound }

// With this in the speaker's place, a test finds what was played in `Speaker.play.calls`.
pub data Ear {}

pub Ear is Speaker {
  fn wake(self) {}
  fn is_waking(self) -> Bool { false }
  fn play(self, _sound: Sound, _delay: Duration) {}
  fn hush(self) {}
}

pub fn notes() -> List<Note> {
  Speaker.play.calls.filter_map(call => if call.args.sound is :beat(note) {
    some(note)
  } else {
    none
  })
}

pub fn sung() -> Text { notes().map(note => note.letter).utf8_lossy() }

pub fn tile(word: Str) -> Text { "{word}, {word.size.with_noun("letter", "letters")}" }

// The hopscotch square that shows this number.
pub fn square(number: Int) -> Text { css("[role=tab]:nth-child({number})") }

// The card of the job at this place in the circle's list, which starts at 0, or a part of the card.
pub fn card(at: Int, part: Str = "") -> Text { css(".job:nth-child({at + 1}) {part}".trim()) }

// Picks words, and waits while they're counted.
pub fn pick(tab: BrowserTab, words: Str) {
  pick_quickly(tab, words)
  wait(420ms * words.size + 100ms)
}

pub fn pick_quickly(tab: BrowserTab, words: Str) {
  for word in words_in(words) { tab.click(tile(word)) }
}

pub const pen = "Write your own word"

pub fn enter(tab: BrowserTab, typed: Str) {
  tab.type(pen, typed)
  tab.press("enter")
}

// Empties the field and moves the focus out of it, so that keys are shortcuts again.
pub fn leave_field(tab: BrowserTab) {
  tab.press("escape")
  tab.focus(css(".lines"))
}

// Types words and enters each, and waits while they're counted.
pub fn write(tab: BrowserTab, words: Str) {
  for word in words_in(words) { enter(tab, word) }

  wait(420ms * words.size + 100ms)
}

pub fn rewrite(tab: BrowserTab, word: Str, typed: Str) {
  tab.click("Rewrite {word}")
  tab.type("New word for {word}", typed)
  tab.press("enter")
}

// What `stage_of` gives for the first circle, before any letter has fallen.
pub const all_standing = "In counting order: R L B T A P E I K O. Fallen: none."

pub fn chant_of(tab: BrowserTab) -> Text { tab.texts(css(".word .text")).join(" ") }
pub fn remark_of(tab: BrowserTab) -> Text { tab.texts(css(".coach")).join("") }
pub fn stage_of(tab: BrowserTab) -> Text { tab.name_of(css(".stage")) }
pub fn goal_of(tab: BrowserTab) -> Text { tab.texts(css(".job[aria-pressed=true] .name")).join("") }

pub fn pencilled_jobs(tab: BrowserTab) -> List<Text> {
  tab.texts(css(".job:has(.pencil-mark) .name"))
}

pub fn verse_of(tab: BrowserTab) -> List<Text> { tab.texts(css(".fortune blockquote p")) }

// Presses a button that starts a count, and returns the letters that are then sung.
pub fn hear(tab: BrowserTab, button: Str) -> Text {
  earlier = notes().size
  tab.click(button)
  wait(20s)
  sung()[earlier..]
}

// The address of the link that a tab has copied, without its site.
pub fn copied_address(tab: BrowserTab) -> Text {
  (_, query) = (tab.copied() else panic("a link was copied")).cut('?')
  "/?{query else panic("a link names its circle")}"
}

// The address at which these words arrive as a sent chant.
pub fn link_to(circle: Str, words: Str) -> Text {
  "/?circle={circle}&chant={code_for(words_in(words))}"
}
