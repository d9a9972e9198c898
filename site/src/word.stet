// What may be written as a word, which of its characters are counted, and when two are the same.
import ./rule

const most_letters_in_word = 18

pub table Refusal | advice: Str {
  blank           | "Type a word first."
  spaced          | "Write one word at a time, with no space in it."
  misspelled      | "A word can only have the letters A to Z, and an apostrophe."
  apostrophes     | "A word can have only one apostrophe."
  loose_end       | "An apostrophe has to come between two letters."
  too_long        | "A word can have at most 18 letters."
  repeated        | "That word is in your chant already."
  no_room         | "This chant is over. Rewrite a word, or take one back."
}

// The letters that are counted and sung, which leaves out an apostrophe.
pub fn sung_letters(word: Str) -> List<u8> {
  claim result == rule.letters_of(word)

  word.bytes.filter(c => c.is_letter())
}

pub fn length_of(word: Str) -> Size {
  claim result == rule.letters_of(word).size

  word.bytes.count(c => c.is_letter())
}

// The start of a word as it's written, as far as its first `count` letters.
pub fn sung_part(word: Str, count: Size) -> Text {
  var part = ""
  for character in word.chars {
    if length_of(part) == count { break }
    part.push_char(character)
  }

  part
}

fn plain_form(word: Str) -> Text { word.replace("’", "'").lower_ascii() }

// Words that differ only in capitals, or in the kind of apostrophe, are the same word.
pub fn are_same(a: Str, b: Str) -> Bool { plain_form(a) == plain_form(b) }

pub fn fault_in(word: Str) -> Refusal? {
  claim if result is none { 1 <= rule.letters_of(word).size <= 18 }

  plain = plain_form(word)
  if plain.has(' ') { return :spaced }
  if not plain.bytes.all(c => c.is_letter() or c == '\'') { return :misspelled }
  if plain.bytes.count(c => c == '\'') > 1 { return :apostrophes }
  if plain.starts_with("'") or plain.ends_with("'") { return :loose_end }
  if length_of(word) == 0 { return :blank }
  if length_of(word) > most_letters_in_word { return :too_long }
  none
}
