// A chant, taken apart into one beat for each letter that it counts. The picture and the sound both
// follow this list, so they can't disagree.
import ./ring { Ring }

pub data Beat {
  word: Size,    // Which of the chant's words this is in.
  letter: u8,    // The word's letter that's being sung.
  before: Size,  // How many of the word's letters come before it.
  after: Size,   // How many come after it.
  place: Int,    // The place in the ring that it counts.
}

pub fn Beat.knocks_out(self) -> Bool { @after == 0 }

pub fn beats_of(size: Size, words: [Text]) -> List<Beat> {
  // While there's a letter left to count, the beats spell out the chant, with none lost or added.
  claim if words.size <= size {
    result.map(beat => beat.letter) == words.flat_map(word => word.bytes)
  }

  var ring = Ring(size), beats = List<Beat>()
  for at, word in words {
    invariant ring.size == size and ring.out.size <= at

    beats.append(count_word(edit ring, at, word))
  }

  beats
}

fn count_word(edit ring: Ring, at: Size, word: Str) -> List<Beat> {
  claim result.map(beat => beat.place) == (old ring).count(word.size)
  claim if old ring.out.size < ring.size { result.map(beat => beat.letter) == word.bytes }

  places = ring.count_out(word.size)
  List.filled_by(places.size, i => {
    Beat { word: at, letter: word[i], before: i, after: word.size - 1 - i, place: places[i] }
  })
}

// How many beats two chants share before they part ways. Only what follows has to be counted again.
pub fn shared_beats(a: [Text], b: [Text]) -> Size {
  var shared: Size = 0
  for at in 0..min(a.size, b.size) {
    if a[at] != b[at] { break }
    shared += a[at].size
  }

  shared
}
