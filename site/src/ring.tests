test "a word counts from the top, and knocks out the place where it ends" {
  var ring = Ring(5)
  expect ring.count_out(3) == [0, 1, 2]
  expect ring.out == [2]
}

test "the next word resumes just after the gap, and skips it on the way round" {
  var ring = Ring(5)
  _ = ring.count_out(3)
  expect ring.standing() == [3, 4, 0, 1]
  expect ring.count_out(6) == [3, 4, 0, 1, 3, 4]
  expect ring.standing() == [0, 1, 3]
}

test "the last place takes every beat of a word, and then there's nothing to count" {
  var ring = Ring(1)
  expect ring.count_out(3) == [0, 0, 0]
  expect ring.count_out(3).is_empty()
  expect ring.out == [0]
}

test "counting 41 people out by threes leaves the 16th and the 31st, as Josephus found" {
  var ring = Ring(41)
  for _ in 0..39 { _ = ring.count_out(3) }
  expect ring.standing().sorted() == [15, 30]
}

type Small = Int where 1 <= it <= 20

test "it agrees with a queue whose front goes to the back" (size: Small, lengths: List<Small>) {
  var ring = Ring(size), queue = List.filled_by(size, place => place)
  for length in lengths[..min(lengths.size, size)] {
    for _ in 1..length {
      front = queue.remove(0)
      queue.push(front)
    }

    expect ring.count_out(length).last() == queue.remove(0)
    expect ring.standing() == queue
  }
}
