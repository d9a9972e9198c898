import ./rhyme { words_in }

const tray = words_in("a O I to by cat")

fn job(name: Str, words: Str) -> Job {
  Job { name, known: Chant.of(tray, words_in(words)) else panic("that isn't a chant") }
}

fn is_accepted(jobs: [Job]) -> Bool { Puzzle.of(chars_of("VETSPY"), tray, jobs) is not none }

expect spelled(chars_of("ABCDE"), words_in("cat a banana")) == "CDB"
expect spelled(chars_of("ABCDE"), words_in("I’ve a banana's")) == "CDE"
expect spelled(chars_of("AB"), words_in("to cat too many")) == "BA"

test "a puzzle needs two different jobs that its chants spell" {
  vet = job("VET", "a O I")
  expect is_accepted([vet, job("TP", "cat to")])
  expect not is_accepted([vet])
  expect not is_accepted([vet, job("VET", "I O a")])
  expect not is_accepted([vet, job("SPY", "cat a O")])
}

test "no job may be the start of another" {
  expect not is_accepted([job("VET", "a O I"), job("VE", "a O")])
  expect not is_accepted([job("VE", "a O"), job("VET", "a O I")])
}

test "a known chant has to come from the puzzle's own tray" {
  words = words_in("frog a O")
  spy = Job { name: "SPY", known: Chant.of(words, words) else panic("that isn't a chant") }
  expect spelled(chars_of("VETSPY"), words) == "SPY"
  expect not is_accepted([job("VET", "a O I"), spy])
  expect not is_accepted([job("VET", "a O I"), job("SPY", "frog a O")])
}
