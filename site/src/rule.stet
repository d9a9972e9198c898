// The counting-out rule, as plainly as it can be said. The code's claims are measured against this,
// so it never runs, and mustn't share anything with that code.

// The places that are still in, clockwise from just after the last that fell, or from the top.
pub spec fn in_line(size: Int, out: [Int]) -> [Int] {
  start = if out.last() is some(last) { last + 1 } else { 0 }
  (range_list(start, size) + range_list(0, start)).filter(place => not out.has(place))
}

// The place that a word's letter counts, if `before` letters come before it. A long word goes round
// again.
pub spec fn counted(line: [Int], before: Int) -> Int {
  require line.size > 0 and before >= 0

  line[before % line.size]
}
