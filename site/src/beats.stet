// A chant, taken apart into one beat for each letter that it counts. The picture and the sound both
// follow this list, so they can't disagree.
import ./ring { Ring, line_size }
import ./rule
import ./word { length_of, sung_letters }

pub data Beat {
  word: Size,    // Which of the chant's words this is in.
  letter: u8,    // The word's letter that's being sung.
  before: Size,  // How many of the word's letters come before it.
  after: Size,   // How many come after it.
  place: Int,    // The place in the ring that it counts.
}

pub fn Beat.knocks_out(self) -> Bool { @after == 0 }

pub spec fn letters_in(words: [Text]) -> Int { words.sum(word => rule.letters_of(word).size) }

// Whether this is the beat that comes after `earlier` others, when these words are sung.
pub spec fn Beat.is_sung_at(self, earlier: Int, size: Int, words: [Text]) -> Bool {
  if @word >= words.size { return false }
  line = rule.in_line(size, rule.knocked_out(size, words[..@word]))
  letters = rule.letters_of(words[@word])
  earlier == letters_in(words[..@word]) + @before
    and @before + 1 + @after == letters.size
    and @letter == letters[@before]
    and line.size > 0
    and @place == rule.counted(line, @before)
}

pub spec fn knocked_out_by(beats: [Beat]) -> [Int] {
  beats.filter(beat => beat.knocks_out()).map(beat => beat.place)
}

pub fn beats_of(size: Size, words: [Text]) -> List<Beat> {
  // While there's a letter left to count, the beats spell out the chant, with none lost or added.
  claim if words.size <= size {
    result.map(beat => beat.letter) == words.flat_map(word => rule.letters_of(word))
  }

  claim if words.size <= size { result.size == letters_in(words) }
  claim every at, beat in result { beat.is_sung_at(at, size, words) }

  // A word's last beat, and no other, knocks out a place, and those are the places that it spells
  // by.
  claim every beat in result {
    beat.word < words.size
      and beat.knocks_out() == (beat.before == rule.letters_of(words[beat.word]).size - 1)
  }

  claim knocked_out_by(result) == rule.knocked_out(size, words)

  var ring = Ring(size), beats = List<Beat>()
  for at, word in words {
    invariant ring.out == rule.knocked_out(size, words[..at])
    invariant knocked_out_by(beats) == ring.out
    invariant ring.out.size >= size or beats.size == letters_in(words[..at])

    beats.append(count_word(edit ring, at, sung_letters(word)))
  }

  beats
}

fn count_word(edit ring: Ring, at: Size, letters: [u8]) -> List<Beat> {
  claim result.map(beat => beat.place) == (old ring).count(letters.size)
  claim if old ring.out.size < ring.size { result.map(beat => beat.letter) == letters }
  claim ring.out == old ring.out + knocked_out_by(result)
  claim if old ring.out.size >= ring.size { result.is_empty() }
  claim every i, beat in result {
    beat.word == at
      and beat.before == i
      and beat.after == letters.size - 1 - i
      and beat.letter == letters[i]
  }

  proof line_size(ring)
  places = ring.count_out(letters.size)
  beats = List.filled_by(places.size, i => {
    Beat { word: at, letter: letters[i], before: i, after: letters.size - 1 - i, place: places[i] }
  })

  proof only_the_last_knocks_out(beats)
  beats
}

proof fn only_the_last_knocks_out(beats: [Beat]) {
  require every i, beat in beats { beat.knocks_out() == (i == beats.size - 1) }
  claim knocked_out_by(beats) == if beats.last() is some(last) { [last.place] } else { [] }
}

// How many words two chants begin with alike.
pub spec fn shared_words(a: [Text], b: [Text]) -> Int {
  claim 0 <= result <= min(a.size, b.size) and a[..result] == b[..result]
  claim result == min(a.size, b.size) or a[result] != b[result]

  if a.is_empty() or b.is_empty() or a[0] != b[0] { 0 } else { 1 + shared_words(a[1..], b[1..]) }
}

// How many beats two chants share before they part ways. Only what follows has to be counted again.
pub fn shared_beats(a: [Text], b: [Text]) -> Size {
  claim result == letters_in(a[..shared_words(a, b)])

  var shared: Size = 0
  for at in 0..min(a.size, b.size) {
    invariant at <= shared_words(a, b) and shared == letters_in(a[..at])

    if a[at] != b[at] { break }
    shared += length_of(a[at])
  }

  shared
}

// So an edit never leaves a beat marked as heard that isn't just the one that was heard.
pub proof fn shared_beats_are_alike(
  size: Size,
  a: [Text],
  b: [Text],
  at: Int,
  one: Beat,
  other: Beat,
) {
  require at < letters_in(a[..shared_words(a, b)])
  require one.is_sung_at(at, size, a) and other.is_sung_at(at, size, b)
  claim one == other

  // Both beats are in a shared word, and it's the same word, since its letters are numbered in
  // turn.
  spec shared = shared_words(a, b)
  if other.word >= shared { letters_grow(b, shared, other.word) }
  prove letters_in(a[..other.word + 1])
    == letters_in(a[..other.word]) + rule.letters_of(a[other.word]).size
}

proof fn letters_grow(words: [Text], fewer: Int, more: Int) {
  require 0 <= fewer <= more <= words.size
  claim letters_in(words[..fewer]) <= letters_in(words[..more])
}
