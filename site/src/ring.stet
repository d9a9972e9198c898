// The counting-out rule. A ring knows only places, which are numbered clockwise from 0 at the top.
import ./rule

part proofs/ring

// `out` has the places that have been knocked out, in the order that they fell.
pub type Ring { pub readonly size: Size, pub readonly out: List<Int> }
  claim every place in @out { 0 <= place < @size }
  // No place falls twice.
  claim every later in 0..@out.size {
    every earlier in 0..later { @out[earlier] != @out[later] }
  }

pub fn Ring.new(size: Size) -> Ring { Ring { size, out: [] } }

// Counting begins at the top, and afterward resumes just after the last place that fell.
pub fn Ring.start(self) -> Int {
  claim result == if @out.last() is some(last) { (last + 1) % @size } else { 0 }

  last = @out.last() else return 0
  @after(last)
}

fn Ring.after(self, place: Int) -> Int {
  claim if 0 <= place < @size { result == (place + 1) % @size }

  if place >= @size - 1 { 0 } else { place + 1 }
}

spec fn Ring.is_standing(self, place: Int) -> Bool { 0 <= place < @size and not @out.has(place) }

spec fn Ring.steps(self, from: Int, to: Int) -> Int {
  if from <= to { to - from } else { to + @size - from }
}

pub spec fn Ring.line(self) -> [Int] { rule.in_line(@size, @out) }

// Whether `place` is the first standing one that's met on going clockwise from `from`.
spec fn Ring.is_first_from(self, from: Int, place: Int) -> Bool {
  @is_standing(place) and every other in 0..@size {
    if @is_standing(other) { @steps(from, place) <= @steps(from, other) }
  }
}

fn Ring.first_from(self, from: Int) -> Int? {
  require 0 <= from <= @size
  claim if result is some(place) { @is_first_from(from, place) }
  claim (result is none) == (every place in 0..@size { @out.has(place) })

  for place in from..@size {
    if not @out.has(place) { return place }
  }

  for place in 0..from {
    if not @out.has(place) { return place }
  }

  none
}

// The places that a word of this length would count, one for each of its letters.
pub fn Ring.count(self, length: Size) -> List<Int> {
  claim result.size == if (every place in 0..@size { @out.has(place) }) { 0 } else { length }
  claim if result.size > 0 { @is_first_from(@start(), result[0]) }
  claim every i in 1..result.size { @is_first_from(@after(result[i - 1]), result[i]) }

  // A letter that's out is never counted.
  claim every place in result { @is_standing(place) }

  // It goes along the rule's line, and round again.
  claim result.size == if @line().is_empty() { 0 } else { length }
  claim every i, place in result { place == rule.counted(@line(), i) }

  proof line_has_the_standing(self)
  proof line_starts_first(self)
  var counted = List<Int>(), from = @start()
  for step in 0..length {
    invariant every i, place in counted { place == rule.counted(@line(), i) }
    invariant @line().size == 0 or @is_first_from(from, rule.counted(@line(), step))

    place = @first_from(from) else return []
    proof line_goes_round(self, step)
    counted.push(place)
    from = @after(place)
  }

  counted
}

// Counts a word, and knocks out the place where it ends. Returns the places that were counted.
pub fn Ring.count_out(edit self, length: Size) -> List<Int> {
  claim result == (old self).count(length)
  claim @size == old @size
  claim if old @out.size < @size { result.size == length }
  claim if result.last() is some(last) { @out == old @out + [last] } else { @out == old @out }

  claim if length > 0 and not (old self).line().is_empty() {
    @out == old @out + [rule.counted((old self).line(), length - 1)]
  } else {
    @out == old @out
  }

  proof has_room(self)
  counted = @count(length)
  if counted.last() is some(last) { @out.push(last) }
  counted
}

// The places that are still in, in the order that the next word will count them.
pub fn Ring.standing(self) -> List<Int> {
  claim result == @line()
  claim result.size == @size - @out.size

  proof line_size(self)
  @count(@size - @out.size)
}
