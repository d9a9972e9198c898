// The children in the middle of the circle: two who turn the rope, and one who jumps.
import ./careers { picture_of }
import ./chalk { ems_of }
import ./game
import ./tune { has_slap }
import ./word { sung_part }

// A caption that's wider than this would reach the numbers.
const caption_ems = 6.6

pub view Skippers() {
  // A new key starts the animation again, so the rope comes down on each slap and can't drift.
  live turns = game.heard.count(beat => has_slap(beat))

  <g key={@turns} class.turning={game.is_counting} class.cheering={game.is_foretold}>
    <g class="chalk-1" transform="translate(-108 0)"><Turner has_cap={true}/></g>
    <g class="chalk-2" transform="translate(108 0) scale(-1 1)"><Turner has_cap={false}/></g>
    <path class="shadow" d="M-20 90 H20 M-10 95 H12"/>
    <Jumper/>
    <path class="rope" d="M-78 22 C-50 106 50 106 78 22"/>
  </g>
  <Caption/>
}

view Turner(has_cap: Bool) {
  <g class="child">
    <circle cy="-14" r="14"/>
    if has_cap {
      <path class="solid" d="M-14 -19 Q0 -41 13 -21 L24 -21 Z"/>
    } else {
      <path d="M-13 -12 q-11 -3 -3 -11 q-2 -11 8 -8 q6 -9 12 -1 q11 -1 8 9"/>
    }
    <path class="face" d="M1 -15 v1 M8 -15 v1 M0 -8 q4 3 8 0"/>
    <path class="solid" d="M-7 3 H7 L11 40 H-11 Z"/>
    <path d="M-5 40 L-8 76 h7 M5 40 L9 76 h8 M-7 7 L-19 22 L-10 31"/>
    <path class="arm" d="M7 8 L17 22 L30 22"/>
  </g>
}

view Jumper() {
  <g class="child jumper chalk-0">
    <circle cy="-2" r="15"/>
    <path d="M-13 -9 q-13 -7 -15 9 q10 1 15 -9 M13 -9 q13 -7 15 9 q-10 1 -15 -9"/>
    <path class="face" d="M-5 -5 v1 M5 -5 v1 M-6 3 q6 7 12 0"/>
    <path class="solid" d="M-4 15 H4 L20 54 H-20 Z"/>
    <path d="M-7 54 L-8 82 h-7 M7 54 L8 82 h7"/>
    if game.is_foretold {
      <path d="M-7 23 L-27 15 L-39 -4 M7 23 L27 15 L39 -4"/>
    } else {
      <path d="M-7 23 L-22 33 L-34 28 M7 23 L22 33 L34 28"/>
    }
  </g>
}

// Over their heads is the word that they're singing, or else the future that it has foretold.
view Caption() {
  if game.is_foretold {
    <text class="future" y="-62">{picture_of(game.goal)}</text>
  } else if game.next_beat is some(beat) {
    word = game.words[beat.word]
    sung = sung_part(word, beat.before)
    <text class="lyric" class.handwritten={game.is_own(word)} transform={fitted(word)}>
      <tspan class="done">{sung}</tspan><tspan>{word[sung.size..]}</tspan>
    </text>
  } else if game.words.last() is some(word) {
    <text class="lyric done" class.handwritten={game.is_own(word)} transform={fitted("{word}…")}>
      "{word}…"
    </text>
  } else {
    <text class="lyric done" y="-72">"Ready?"</text>
  }
}

// A long caption is narrowed more than it's lowered, which keeps it easier to read.
fn fitted(caption: Str) -> Text {
  squeeze = min(1.0, caption_ems / ems_of(caption))
  "translate(0 -72) scale({squeeze} {squeeze.sqrt()})"
}
