// A chant is some of a tray's words, in the order that they're sung.

pub type Chant { pub readonly tray: List<Text>, pub readonly words: List<Text> }
  claim every word in @words { @tray.has(word) }
  // Each word is used at most once.
  claim every later in 0..@words.size {
    every earlier in 0..later { @words[earlier] != @words[later] }
  }

pub fn Chant.new(take tray: List<Text>) -> Chant {
  claim result.tray == tray and result.words.is_empty()

  Chant { tray, words: [] }
}

// Whether these are all words from the tray, and none is repeated.
pub spec fn is_chant(tray: [Text], words: [Text]) -> Bool {
  every at, word in words { tray.has(word) and not words[..at].has(word) }
}

pub fn Chant.of(take tray: List<Text>, words: [Text]) -> Chant? {
  claim (result is not none) == is_chant(tray, words)
  claim if result is some(chant) { chant.tray == tray and chant.words == words }

  var chant = Chant(tray)
  for word in words {
    if not chant.add(word) { return none }
  }

  chant
}

pub fn Chant.can_add(self, word: Text) -> Bool { @tray.has(word) and not @words.has(word) }

pub fn Chant.add(edit self, word: Text) -> Bool {
  claim result == (@tray.has(word) and not old @words.has(word))
  claim @tray == old @tray
  claim if result { @words == old @words + [word] } else { @words == old @words }

  if not @can_add(word) { return false }
  @words.push(word)
  true
}

// Puts a word back in the tray, and closes the gap.
pub fn Chant.remove(edit self, word: Text) {
  claim @tray == old @tray and not @words.has(word)
  claim every other in old @words { other == word or @words.has(other) }
  claim @words == (old @words).filter(other => other != word)

  at = @words.find(word) else return
  _ = @words.remove(at)
}

pub spec fn with_moved(words: [Text], word: Text, to: Int) -> [Text] {
  require to >= 0

  others = words.filter(other => other != word)
  at = min(to, others.size)
  if words.has(word) { others[..at] + [word] + others[at..] } else { words }
}

// Moves a word so that `to` others come before it, or to the end if there aren't that many.
pub fn Chant.move(edit self, word: Text, to: Size) {
  claim @tray == old @tray and @words.size == old @words.size
  claim is_permutation(@words, old @words)
  claim @words == with_moved(old @words, word, to)

  // The other words keep their order.
  claim @words.filter(other => other != word) == (old @words).filter(other => other != word)

  from = @words.find(word) else return
  moved = @words.remove(from)
  spec others = @words
  prove others == (old @words).filter(other => other != word)
  prove others.filter(other => other != word) == others
  @words.insert(min(to, @words.size), moved)
  prove @words.filter(other => other != word) == others.filter(other => other != word)
}

// Keeps the first `count` words, and puts the rest back in the tray.
pub fn Chant.truncate(edit self, count: Size) {
  claim @tray == old @tray and @words == (old @words)[..min(count, old @words.size)]

  @words.truncate(count)
}
