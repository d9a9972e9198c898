// What the page tests do and read, as a player would.
import test_tabs { BrowserTab, css, wait }
import ./rhyme { words_in }
import ./speaker { Speaker }
import ./synth { Sound }

// With this in the speaker's place, a test finds what was played in `Speaker.play.calls`.
pub data Ear {}

pub Ear is Speaker {
  fn wake(self) {}
  fn is_waking(self) -> Bool { false }
  fn play(self, _sound: Sound, _delay: Duration) {}
  fn hush(self) {}
}

pub fn tile(word: Str) -> Text { "{word}, {word.size.with_noun("letter", "letters")}" }

// Picks words, and waits while they're counted.
pub fn pick(tab: BrowserTab, words: Str) {
  pick_quickly(tab, words)
  wait(420ms * words.size + 100ms)
}

pub fn pick_quickly(tab: BrowserTab, words: Str) {
  for word in words_in(words) { tab.click(tile(word)) }
}

pub fn chant_of(tab: BrowserTab) -> Text { tab.texts(css(".word .text")).join(" ") }
pub fn remark_of(tab: BrowserTab) -> Text { tab.texts(css(".coach")).join("") }
pub fn stage_of(tab: BrowserTab) -> Text { tab.name_of(css(".stage")) }
pub fn goal_of(tab: BrowserTab) -> Text { tab.texts(css(".job[aria-pressed=true] .name")).join("") }
