// The chalk circle, and the line under it where the letters fall.
import math { tau }
import ./chalk { Glyph }
import ./puzzle { fallen }
import ./ring { Ring }

const ring_radius = 208.0
const number_radius = 162.0
const line_y = 298.0
const line_width = 510.0
const widest_slot = 56.0

data Point { x: F64, y: F64 }

fn on_ring(place: Int, size: Size, radius: F64) -> Point {
  angle = tau * F64(place) / F64(size)
  Point { x: (radius * angle.sin()).round(), y: (-radius * angle.cos()).round() }
}

fn slot_width(slots: Int) -> F64 { min(widest_slot, line_width / F64(slots)) }

fn on_line(slot: Int, slots: Int) -> Point {
  Point { x: (F64(slot) - F64(slots - 1) / 2.0) * slot_width(slots), y: line_y }
}

// `goal` is written faintly on the line, for the letters to land on.
pub view Stage(letters: [Char], ring: Ring, goal: Str) {
  live slots = max(goal.size, ring.out.size)
  live standing = ring.standing().map(place => "{letters[place]}").join(" ")
  live out = if ring.out.is_empty() { "none" } else { fallen(letters, ring) }

  <svg
    class="stage"
    viewBox="-270 -272 540 610"
    role="img"
    aria-label="In counting order: {@standing}. Fallen: {@out}."
  >
    <StartArrow place={ring.start()} size={ring.size}/>
    <Numbers ring={ring}/>
    <Line goal={goal} filled={ring.out.size} slots={@slots}/>
    for place, letter in letters key place {
      <Letter letter={letter} place={place} ring={ring} slots={@slots}/>
    }
  </svg>
}

// The same element stands in the ring and lies on the line, so a transition carries it across.
view Letter(letter: Char, place: Int, ring: Ring, slots: Int) {
  live home = on_ring(place, ring.size, ring_radius)
  live slot = ring.out.find(place)
  live at = if @slot is some(slot) { on_line(slot, slots) } else { @home }

  <g class="place chalk-{place % 5}" class.out={@slot is not none} data-letter="{letter}">
    <circle cx={@home.x} cy={@home.y} r="31"/>
    <g class="letter" style.transform="translate({@at.x}px, {@at.y}px)">
      <g class="spin"><Glyph letter={letter} height={30.0}/></g>
    </g>
  </g>
}

view StartArrow(place: Int, size: Size) {
  <path
    class="start"
    d="M-44 -250 A254 254 0 0 1 14 -254 m-11 -9 l12 9 l-13 8"
    transform="rotate({360.0 * F64(place) / F64(size)})"
  />
}

// Beside each standing letter is the length of the shortest word that would knock it out.
view Numbers(ring: Ring) {
  for steps, place in ring.standing() key place {
    at = on_ring(place, ring.size, number_radius)
    <text class="steps" x={at.x} y={at.y}>"{steps + 1}"</text>
  }
}

view Line(goal: Str, filled: Size, slots: Int) {
  for slot in 0..slots {
    at = on_line(slot, slots)
    half = slot_width(slots) * 0.38
    <g class="slot" transform="translate({at.x} {at.y})">
      <path d="M{-half} 27 L{half} 26"/>
      if filled <= slot < goal.size { <Glyph letter={Char(goal[slot])} height={30.0}/> }
    </g>
  }
}
