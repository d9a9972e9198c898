import ./careers { Career }
import ./rhyme { ends_on_rhyme }

// This counts with a queue of letters, and shares no code with the ring.
pub fn spelled_by_hand(letters: [Char], words: [Text]) -> Text {
  var queue = letters.map(letter => letter), fallen = ""
  for word in words {
    for _ in 1..word.size {
      front = queue.remove(0)
      queue.push(front)
    }

    fallen.push_char(queue.remove(0))
  }

  fallen
}

test "every circle has three jobs, each with a prophecy and a rhyming chant that spells it" {
  expect playground.size == 12
  for circle in playground {
    expect circle.puzzle.jobs.size == 3
    for job in circle.puzzle.jobs {
      expect spelled_by_hand(circle.puzzle.letters, job.known.words) == job.name
      expect ends_on_rhyme(job.known.words)
      expect Career.from_name(job.name.lower_ascii()) is not none
    }
  }
}

// A tile's number is its size in bytes, which an accent or an apostrophe would add to.
test "every word and every circle is plain letters" {
  for circle in playground {
    expect circle.puzzle.letters.all(letter => letter is 'A'..='Z')
    expect circle.puzzle.tray.all(word => is_plain(word))
  }
}

pub fn is_plain(word: Str) -> Bool { word.size > 0 and word.bytes.all(c => c is 'a'..='z') }
