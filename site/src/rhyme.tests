expect ends_on_rhyme(words_in("fat cat in a hat"))
expect ends_on_rhyme(words_in("whale snail"))
expect not ends_on_rhyme(words_in("cat hat and pie"))
expect not ends_on_rhyme(words_in("silly little"))
expect not ends_on_rhyme(words_in("cat"))
expect not ends_on_rhyme([])

expect verse(words_in("silly cat in a hat")) == ["silly cat,", "in a hat!"]
expect verse(words_in("rat and cat in a hat")) == ["rat and cat,", "in a hat!"]
expect verse(words_in("silly little cat")) == ["silly little cat!"]

test "every word is plain letters, and has just one rhyme" {
  for rhyme in Rhyme.all {
    for word in rhyme.words() {
      expect word.size > 0 and word.bytes.all(c => c is 'a'..='z' | 'I' | 'O')
      expect rhyme_of(word) == rhyme
    }
  }
}

test "a tray is shelved by rhyme and length, and a word with no partner is a filler" {
  expect shelves(words_in("wombat silly pie hat tree and cat bee")) == [
    Shelf { rhyme: :ee, words: ["bee", "tree"] },
    Shelf { rhyme: :at, words: ["cat", "hat", "wombat"] },
    Shelf { rhyme: none, words: ["and", "pie", "silly"] },
  ]
}

// These pairs share a tray, so a player who ends on one of them has earned a star.
expect ends_on_rhyme(words_in("flew through")) and ends_on_rhyme(words_in("fat sat"))
expect ends_on_rhyme(words_in("big rocking on the jingly upon"))
expect ends_on_rhyme(words_in("apple and pineapple"))

expect ends_on_rhyme(words_in("magpie in Sky")) and ends_on_rhyme(words_in("i MY"))
expect not ends_on_rhyme(words_in("pie in July")) and not ends_on_rhyme(words_in("pie in sk'y"))
