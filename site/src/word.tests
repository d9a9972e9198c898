expect fault_in(each("a", "Granny", "Daddy's", "you’ll", "characteristically")) is none
expect fault_in(each("abcdefghijklmnopq'r", "a’bcdefghijklmnopqr")) is none

expect fault_in("") == :blank
expect fault_in("two words") == :spaced
expect fault_in(each("r2d2", "Zoë", "hop-scotch", "you‘ll", "you`ll", "ın", "a\tb")) == :misspelled
expect fault_in(each("rock'n'roll", "rock’n'roll", "a''b")) == :apostrophes
expect fault_in(each("'tis", "’tis", "boys'", "boys’", "'")) == :loose_end
expect fault_in("abcdefghijklmnopqrs") == :too_long

expect length_of(each("youll", "you'll", "YOU’LL")) == 5
expect sung_letters("O’Neil") == "ONeil".bytes
expect [0, 3, 4, 5].map(count => sung_part("you’ll", count)) == ["", "you", "you’l", "you’ll"]

expect are_same("you’ll", "YOU'LL")
expect not are_same("we'll", each("well", "wel'l"))

// A word is letters, with at most one apostrophe between two of them. This reads that rule a
// character at a time, and shares nothing with the code.
fn is_word_by_hand(pieces: [Text]) -> Bool {
  var apostrophes = 0
  for at, piece in pieces {
    if piece == "a" or piece == "Z" { continue }
    if piece != "'" and piece != "’" { return false }
    if at == 0 or at == pieces.size - 1 { return false }
    apostrophes += 1
  }

  not pieces.is_empty() and apostrophes <= 1
}

test "every text of up to five characters is a word just when the rule says so" {
  alphabet: List<Text> = ["a", "Z", "'", "’", " ", "2", "ë"]
  for size in 0..=5 {
    for code in 0..alphabet.size.pow(size) {
      pieces =
        List.filled_by(size, at => copy alphabet[code / alphabet.size.pow(at) % alphabet.size])
      expect (fault_in(pieces.join("")) is none) == is_word_by_hand(pieces)
    }
  }
}
