import ./rhyme { words_in }

fn fortune(circle: Str, job: Str, words: Str) -> Fortune {
  Fortune { circle, job, words: words_in(words) }
}

test "the newest chant is kept for each job of each circle, unless that would cost a star" {
  var book = Book {}
  book.write(fortune("1", "SPY", "cat and hat"))
  book.write(fortune("1", "VET", "ip dip sky"))
  book.write(fortune("2", "SPY", "one big pudding"))
  book.write(fortune("1", "SPY", "cat and pie"))
  book.write(fortune("1", "VET", "dip ip sky"))
  expect book.fortunes.values().map(it => it.words.join(" "))
    == ["cat and hat", "dip ip sky", "one big pudding"]
  book.write(fortune("1", "SPY", "pie in sky"))
  expect book.find("1", "SPY")?.words == words_in("pie in sky")
  expect book.find("2", "VET") is none
}

test "the newest own chant is kept beside the tray's, and never has a star" {
  var book = Book {}
  book.write(Fortune { ..fortune("1", "SPY", "Gran and Jo"), is_own: true })
  expect book.find("1", "SPY") is none and book.has_circle("1")
  book.write(fortune("1", "SPY", "ip dip sky"))
  book.write(Fortune { ..fortune("1", "SPY", "cat and hat"), is_own: true })
  expect book.all().map(it => (it.words.join(" "), it.has_star()))
    == [("ip dip sky", false), ("cat and hat", false)]
  book.write(Fortune { ..fortune("1", "SPY", "Jo and Gran"), is_own: true })
  book.write(fortune("1", "SPY", "pie in sky"))
  expect book.all().map(it => it.words.join(" ")) == ["pie in sky", "Jo and Gran"]
}
