// What the tests of several files' rules share. player.tests has the helpers that need a page.
import ./circles { playground }
import ./rhyme { words_in }
import ./round { Round }

// The first circle is R L B T A P E I K O, and its jobs are PILOT, BAKER and POET.
pub fn teatime(words: Str) -> Round {
  var round = Round(playground[0])
  for word in words_in(words) { round.add(word) }

  round
}

// This counts with a queue of letters, and shares no code with the ring.
pub fn spelled_by_hand(letters: [Char], words: [Text]) -> Text {
  var queue = letters.map(letter => letter), fallen = ""
  for word in words {
    for _ in 1..word.size {
      front = queue.remove(0)
      queue.push(front)
    }

    fallen.push_char(queue.remove(0))
  }

  fallen
}

pub fn is_plain(word: Str) -> Bool { word.size > 0 and word.bytes.all(c => c is 'a'..='z') }
