// The game's name, in letters that are rolled from snakes of plasticine.

// Each is drawn in a box that's 50 wide and 80 high.
table snake_of(letter: Char) -> Literal {
  'E'  => "M46 0L4 2L2 80L47 79M4 40L36 39"
  'F'  => "M47 0L4 2L4 80M4 42L36 40"
  'G'  => "M46 8C-16 -26 -16 110 48 74L49 46H30"
  'H'  => "M2 0L4 80M48 0L46 80M4 42L46 39"
  'I'  => "M25 2L24 78M6 1L44 0M5 80L44 79"
  'K'  => "M4 0L3 80M46 0L6 44M20 34L49 80"
  'N'  => "M2 80L4 0L46 80L49 0"
  'O'  => "M25 0C-8 0 -8 80 25 80C58 80 58 0 25 0"
  'R'  => "M3 80L4 2C58 -8 58 48 12 44L47 80"
  'S'  => "M45 6C10 -14 -16 28 25 39C66 52 40 94 3 73"
  'T'  => "M-2 2L52 0M25 2L26 80"
  else => ""
}

pub view Logo() {
  <svg class="logo" viewBox="0 0 760 270" role="img" aria-label="The Stink Goes First">
    <g class="cream" transform="translate(20 80) rotate(-7) scale(0.55)"><Word text="THE"/></g>
    <g class="green" transform="translate(180 34) rotate(-1) scale(1.45)"><Word text="STINK"/></g>
    <g class="cream" transform="translate(130 194) scale(0.68)"><Word text="GOES FIRST"/></g>
  </svg>
}

view Word(text: Str) {
  for i in 0..text.size {
    snake = snake_of(Char(text[i]))
    <g transform="translate({i * 80} 0)">
      <g class="letter" style.animation-delay="{i * -170}ms">
        <path class="drop" d={snake}/>
        <path class="edge" d={snake}/>
        <path class="body" d={snake}/>
        <path class="shine" d={snake}/>
      </g>
    </g>
  }
}
