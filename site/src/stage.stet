// The chalk circle, and the line under it where the letters fall.
import math { tau }
import ./chalk { Glyph }
import ./game
import ./ring { Ring }
import ./skippers { Skippers }

const ring_radius = 208.0
const number_radius = 148.0  // This leaves room for two digits, at a phone's larger size.
const line_y = 298.0
const line_width = 510.0
const widest_slot = 56.0

data Point { x: F64, y: F64 }

fn on_ring(place: Int, size: Size, radius: F64) -> Point {
  angle = tau * F64(place) / F64(size)
  Point { x: (radius * angle.sin()).round(), y: (-radius * angle.cos()).round() }
}

live letters = game.circle.puzzle.letters
live slots = max(game.goal.size, game.ring.out.size)
live slot_width = min(widest_slot, line_width / F64(@slots))

fn on_line(slot: Int) -> Point {
  Point { x: (F64(slot) - F64(@slots - 1) / 2.0) * @slot_width, y: line_y }
}

pub view Stage() {
  live standing = game.ring.standing().map(place => "{@letters[place]}").join(" ")

  <svg
    class="stage"
    viewBox="-270 -272 540 610"
    role="img"
    aria-label="In counting order: {or_none(@standing)}. Fallen: {or_none(game.fallen_letters)}."
  >
    if game.ring.standing().first() is some(first) {
      <StartArrow place={first} size={game.ring.size}/>
    }
    <Numbers ring={game.ring}/>
    <g transform="scale(0.88)"><Skippers/></g>
    <Line/>
    for place, letter in @letters key place { <Letter letter={letter} place={place}/> }
  </svg>
}

fn or_none(text: Str) -> Text {
  if text.is_empty() { "none" } else { text }
}

// The same element stands in the ring and lies on the line, so a transition carries it across.
view Letter(letter: Char, place: Int) {
  live home = on_ring(place, game.ring.size, ring_radius)
  live slot = game.ring.out.find(place)
  live at = if @slot is some(slot) { on_line(slot) } else { @home }

  <g
    class="place chalk-{place % 5}"
    class.out={@slot is not none}
    class.wrong={@slot is some(slot) and slot >= game.words_on_track}
    class.counted={
      game.heard.last() is some(beat) and beat.place == place and not beat.knocks_out()
    }
    data-letter="{letter}"
  >
    <circle cx={@home.x} cy={@home.y} r="31"/>
    <g class="letter" style.transform="translate({@at.x}px, {@at.y}px)">
      <g class="spin">
        <Glyph letter={letter} height={30.0}/>
        <path class="strike" d="M-19 14 L19 -13"/>
      </g>
    </g>
  </g>
}

view StartArrow(place: Int, size: Size) {
  <path
    class="start"
    d="M-44 -250 A254 254 0 0 1 14 -254 m-11 -9 l12 9 l-13 8"
    transform="rotate({360.0 * F64(place) / F64(size)})"
  />
}

// Beside each standing letter is the length of the shortest word that would knock it out.
view Numbers(ring: Ring) {
  for steps, place in ring.standing() key place {
    at = on_ring(place, ring.size, number_radius)
    <text class="steps" x={at.x} y={at.y}>"{steps + 1}"</text>
  }
}

// The goal is written faintly on the line, for the letters to land on. A sent chant's is a
// surprise.
view Line() {
  live is_secret = game.is_sent or game.is_hidden(game.goal)
  live goal = if @is_secret { "?".repeat(game.goal.size) } else { game.goal }
  live half = @slot_width * 0.38

  for slot in 0..@slots {
    at = on_line(slot)
    <g class="slot" transform="translate({at.x} {at.y})">
      <path d="M{-@half} 27 L{@half} 26"/>
      if game.ring.out.size <= slot < @goal.size {
        <Glyph letter={Char(@goal[slot])} height={30.0}/>
      }
    </g>
  }
}
