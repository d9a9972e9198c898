import ./careers { Career }
import ./helpers { is_plain, spelled_by_hand }
import ./rhyme { ends_on_rhyme }

test "every circle has three jobs, each with a prophecy and a rhyming chant that spells it" {
  expect playground.size == 12
  for circle in playground {
    expect circle.puzzle.jobs.size == 3
    for job in circle.puzzle.jobs {
      expect spelled_by_hand(circle.puzzle.letters, job.known.words) == job.name
      expect ends_on_rhyme(job.known.words)
      expect Career.from_name(job.name.lower_ascii()) is not none
    }
  }
}

// The helpers `tile` and `spelled_by_hand` rely on this, as they take a word's size for its length.
test "every word and every circle is plain letters" {
  for circle in playground {
    expect circle.puzzle.letters.all(letter => letter is 'A'..='Z')
    expect circle.puzzle.tray.all(word => is_plain(word))
  }
}
