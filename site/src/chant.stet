// A chant is some of a tray's words, and any of the player's own, in the order that they're sung.
import ./word { are_same, fault_in }

pub type Chant { pub readonly tray: List<Text>, pub readonly words: List<Text> }
  claim every word in @words { is_allowed(@tray, word) }
  // Each word is used at most once.
  claim every later in 0..@words.size {
    every earlier in 0..later { not are_same(@words[earlier], @words[later]) }
  }

pub fn Chant.new(take tray: List<Text>) -> Chant {
  claim result.tray == tray and result.words.is_empty()

  Chant { tray, words: [] }
}

pub fn tile_for(tray: [Text], word: Str) -> Text? { tray.first_where(tile => are_same(tile, word)) }

// A tile, or else a word of the player's own, which can't be a tile in other capitals.
pub fn is_allowed(tray: [Text], word: Text) -> Bool {
  tray.has(word) or (fault_in(word) is none and tile_for(tray, word) is none)
}

// Whether a word may stand at `at`, in place of any that's there.
pub spec fn fits(tray: [Text], words: [Text], at: Int, word: Text) -> Bool {
  is_allowed(tray, word) and every i, other in words { i == at or not are_same(other, word) }
}

// Whether these words are all allowed, and none is repeated.
pub spec fn is_chant(tray: [Text], words: [Text]) -> Bool {
  every at, word in words { fits(tray, words[..at], at, word) }
}

pub fn Chant.of(take tray: List<Text>, words: [Text]) -> Chant? {
  claim (result is not none) == is_chant(tray, words)
  claim if result is some(chant) { chant.tray == tray and chant.words == words }

  var chant = Chant(tray)
  for word in words {
    if not chant.add(word) { return none }
  }

  chant
}

pub fn Chant.own_words(self) -> List<Text> { @words.filter(word => not @tray.has(word)) }

pub fn Chant.is_own(self) -> Bool {
  claim result == not every word in @words { @tray.has(word) }

  @words.any(word => not @tray.has(word))
}

pub fn Chant.can_put(self, at: Size, word: Text) -> Bool {
  claim result == fits(@tray, @words, at, word)

  for i, other in @words {
    if i != at and are_same(other, word) { return false }
  }

  is_allowed(@tray, word)
}

pub fn Chant.add(edit self, word: Text) -> Bool {
  claim result == fits(@tray, old @words, old @words.size, word)
  claim @tray == old @tray
  claim if result { @words == old @words + [word] } else { @words == old @words }

  if not @can_put(@words.size, word) { return false }
  @words.push(word)
  true
}

pub spec fn with_rewritten(tray: [Text], words: [Text], at: Int, word: Text) -> [Text] {
  require 0 <= at < words.size

  if fits(tray, words, at, word) { words.with_item_at(at, word) } else { words }
}

pub fn Chant.rewrite(edit self, at: Size, word: Text) {
  require at < @words.size
  claim @tray == old @tray and @words == with_rewritten(@tray, old @words, at, word)

  if @can_put(at, word) { @words[at] = word }
}

// Takes a word out, and closes the gap.
pub fn Chant.remove(edit self, word: Text) {
  claim @tray == old @tray and @words == (old @words).filter(other => other != word)

  at = @words.find(word) else return
  _ = @words.remove(at)
}

pub spec fn with_moved(words: [Text], word: Text, to: Int) -> [Text] {
  require to >= 0

  others = words.filter(other => other != word)
  at = min(to, others.size)
  if words.has(word) { others[..at] + [word] + others[at..] } else { words }
}

// Moves a word so that `to` others come before it, or to the end if there aren't that many.
pub fn Chant.move(edit self, word: Text, to: Size) {
  claim @tray == old @tray and @words == with_moved(old @words, word, to)

  from = @words.find(word) else return
  moved = @words.remove(from)
  spec others = @words
  prove others == (old @words).filter(other => other != word)
  @words.insert(min(to, @words.size), moved)
}

// Keeps the first `count` words, and takes the rest out.
pub fn Chant.truncate(edit self, count: Size) {
  claim @tray == old @tray and @words == (old @words)[..min(count, old @words.size)]

  @words.truncate(count)
}
