// The counting-out rule, as plainly as it can be said. The code's claims are measured against this,
// so it never runs, and mustn't share anything with that code.

// A word's letters are those from A to Z, in either case. So an apostrophe isn't one.
pub spec fn letters_of(word: [u8]) -> [u8] { word.filter(c => 'A' <= c <= 'Z' or 'a' <= c <= 'z') }

// The places that are still in, clockwise from just after the last that fell, or from the top.
pub spec fn in_line(size: Int, out: [Int]) -> [Int] {
  start = if out.last() is some(last) { last + 1 } else { 0 }
  (range_list(start, size) + range_list(0, start)).filter(place => not out.has(place))
}

// The place that a word's letter counts, if `before` letters come before it. A long word goes round
// again.
pub spec fn counted(line: [Int], before: Int) -> Int {
  require line.size > 0 and before >= 0

  line[before % line.size]
}

// The places that these words knock out, in order. Each takes the one that its last letter counts.
pub spec fn knocked_out(size: Int, words: [Text]) -> [Int] {
  claim result.size <= words.size
  claim every place in result { 0 <= place < size }

  word = words.last() else return []
  out = knocked_out(size, words[..words.size - 1])
  line = in_line(size, out)
  length = letters_of(word).size
  if line.is_empty() or length == 0 { out } else { out + [counted(line, length - 1)] }
}

// Whether the letters that these words knock out of a circle, read in order, are this text.
pub spec fn spells(letters: [Char], words: [Text], text: [u8]) -> Bool {
  utf8_chars(text) == knocked_out(letters.size, words).map(place => Int(letters[place]))
}
