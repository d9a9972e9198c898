// Why stepping from each standing place to the next goes along the rule's line.
part of ring

proof fn has_room(ring: Ring) {
  claim if (every place in 0..ring.size { ring.out.has(place) }) { ring.out.size >= ring.size }

  if (every place in 0..ring.size { ring.out.has(place) }) {
    pigeonhole(range_list(0, ring.size), place => place, ring.out)
  }
}

proof fn line_has_the_standing(ring: Ring) {
  claim every place in ring.line() { ring.is_standing(place) }
  claim every place in 0..ring.size { ring.out.has(place) or ring.line().has(place) }

  spec start = if ring.out.last() is some(last) { last + 1 } else { 0 }
  spec clockwise = range_list(start, ring.size) + range_list(0, start)
  prove every place in 0..ring.size { clockwise[ring.steps(start, place)] == place }
}

proof fn line_is_clockwise(ring: Ring) {
  spec line = ring.line()
  claim every later in 0..line.size {
    every earlier in 0..later {
      ring.steps(ring.start(), line[earlier]) < ring.steps(ring.start(), line[later])
    }
  }
}

pub proof fn line_size(ring: Ring) {
  claim ring.line().size == ring.size - ring.out.size

  line_has_the_standing(ring)
  line_is_clockwise(ring)

  // Every place is either in the line or out, and none is there twice.
  pigeonhole(range_list(0, ring.size), place => place, ring.line() + ring.out)
  pigeonhole_in_range(ring.line() + ring.out, place => place, 0, ring.size)
}

proof fn line_starts_first(ring: Ring) {
  claim ring.line().size == 0 or ring.is_first_from(ring.start(), ring.line()[0])

  line_has_the_standing(ring)
  line_is_clockwise(ring)
}

proof fn line_goes_round(ring: Ring, step: Int) {
  spec line = ring.line()

  require step >= 0 and line.size > 0

  claim ring.is_first_from(ring.after(rule.counted(line, step)), rule.counted(line, step + 1))

  line_has_the_standing(ring)
  line_is_clockwise(ring)
}
