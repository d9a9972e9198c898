// Capital letters as a child would chalk them, so that the page needs no font of its own.

// Each is drawn in a box that's 8 wide and 10 high.
pub table strokes(letter: Char) -> Str {
  'A'  => "M0.3 10 4.1 0 7.7 9.9 M1.4 6.7 6.8 6.4"
  'B'  => "M1.2 10 1 0.2 C7.6 -0.6 7.6 4.4 2.6 4.7 9 4.4 8.8 10.6 1.2 9.9"
  'C'  => "M7.3 1.4 C4.4 -1.5 0.3 0.9 0.5 5.2 0.7 9.6 4.8 11.2 7.6 8.4"
  'D'  => "M1.1 0 1.3 10 M0.7 0.2 C9.6 -0.2 9.8 9.8 0.9 9.9"
  'E'  => "M7 0 1.2 0.3 1.4 10 7.2 9.7 M1.3 5 5.9 4.8"
  'F'  => "M7.2 0 1.4 0.3 1.6 10 M1.5 5.1 6 4.8"
  'G'  => "M7 1.2 C4 -1.3 0.2 1 0.4 5.3 0.7 11.4 8 11.2 7.6 5.6 L4.4 5.8"
  'H'  => "M1 0 1.2 10 M7 0 6.8 10 M0.8 5.2 7.2 4.8"
  'I'  => "M4 0.1 4.1 9.9 M1.6 0.2 6.4 0 M1.5 10 6.6 9.8"
  'J'  => "M2.6 0.2 7.8 0 M5.6 0.1 5.7 7 C5.6 11 0.9 10.8 0.6 7.4"
  'K'  => "M1.2 0 1.4 10 M7 0.1 1.4 5.8 M3.2 4.2 7.4 10"
  'L'  => "M1.7 0 1.5 10 7.2 9.7"
  'M'  => "M-0.2 10 0.7 0 4 6.8 7.3 0.1 8.2 10"
  'N'  => "M1 10 0.9 0 7 9.9 7.2 0"
  'O'  => "M4.4 0 C-1 -0.1 -1 10 4 10 9 10 9.2 0.6 3.4 0.4"
  'P'  => "M1.5 10 1.3 0.2 C9.2 -0.8 9.2 6.4 1.5 5.8"
  'Q'  => "M4.4 0 C-1 -0.1 -1 9.8 4 9.8 9 9.8 9.2 0.6 3.4 0.4 M4.7 6.9 8.2 10.6"
  'R'  => "M1.3 10 1.1 0.2 C8.8 -0.7 8.6 5.8 1.4 5.4 M3.7 5.4 7.3 10"
  'S'  => "M6.8 1 C3 -1.5 -1.4 2.8 3.8 4.8 10 7 5.4 12 0.8 8.7"
  'T'  => "M0.2 0.3 7.8 0 M4 0.2 4.2 10"
  'U'  => "M0.9 0 0.9 6 C1 11.3 7 11.3 7.1 6 L7.2 0"
  'V'  => "M0.4 0 4.1 10 7.6 0"
  'W'  => "M-0.6 0 1.7 10 4 3 6.4 10 8.6 0"
  'X'  => "M0.8 0 7.3 10 M7.1 0 0.7 10"
  'Y'  => "M0.5 0 4 5.2 7.5 0 M4 5.2 3.9 10"
  'Z'  => "M0.9 0.2 7.1 0 0.8 10 7.4 9.7"
  '?'  => "M1.3 2 C2 -1.2 8.4 -0.4 6.4 3.4 5.6 4.7 3.9 4.8 4 7 M4 9.8 V10"
  else => ""
}

// One letter, centered on the origin of the drawing that it's in.
pub view Glyph(letter: Char, height: F64) {
  <path class="glyph" d={strokes(letter)} transform="scale({height / 10.0}) translate(-4 -5)"/>
}

// A line of capitals, as a picture of its own.
pub view Writing(text: Str) {
  <svg class="writing" viewBox="0 0 {text.char_count() * 11} 14" role="img" aria-label={text}>
    for at, letter in text.chars.list() key at {
      <g
        class="chalk-{at % 5}"
        transform="translate({F64(at) * 11.0 + 5.5} 7) rotate({at * 5 % 9 - 4})"
      >
        <Glyph letter={letter} height={10.0}/>
      </g>
    }
  </svg>
}

// About how wide some bold text is, as a multiple of its font's size.
pub fn ems_of(text: Str) -> F64 { text.chars.list().sum(character => ems(character)) }

table ems(character: Char) -> F64 {
  'm' or 'w' or 'M' or 'W' or '…' => 1.0
  'f' or 'i' or 'j' or 'l' or 'r' or 't' or 'I' or '\'' or '’' => 0.42
  'A'..='Z'                       => 0.82
  else                            => 0.65
}
