import ./circles { playground }
import ./helpers { is_plain }
import ./rhyme { ends_on_rhyme, rhyme_of }

test "the fillers are plain letters, all different, and have no rhyme that ends a line" {
  for word in fillers {
    expect is_plain(word) and fillers.count(other => other == word) == 1
    expect line_ends.all(rhyme => rhyme_of(word) != rhyme)
  }
}

// Spelling can't find every rhyme, but it finds the ones that are made of another word.
test "in any tray, a word rhymes with another that it ends in, as magpie does with pie" {
  homemade = fillers + Rhyme.all.flat_map(rhyme => rhyme.words())
  for tray in playground.map(circle => circle.puzzle.tray) + [homemade] {
    for long in tray {
      for short in tray.filter(word => 1 < word.size < long.size and long.ends_with(word)) {
        only_looks_alike = (short == "on" and long.ends_with("oon")) or long == "rocking"
        expect ends_on_rhyme([short, long]) != only_looks_alike
      }
    }
  }
}
