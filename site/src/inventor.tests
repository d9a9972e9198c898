import ./circles { is_plain }
import ./rhyme { rhyme_of }

test "the fillers are plain letters, all different, and rhyme with nothing" {
  for word in fillers {
    expect is_plain(word) and fillers.count(other => other == word) == 1 and rhyme_of(word) is none
  }
}
