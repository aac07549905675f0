import ./length { from_mm }

fn x_word(x: Length) -> Text { program_text([:move(Move { x })]).lines()[1] }

test x_word {
  0          => "X0"
  1          => "X0.000001"
  -500_000   => "X-0.5"
  10_000_000 => "X10"
  12_012_500 => "X12.0125"
}

test "a number reads back as exactly what was written" (x: Length) {
  expect x_word(x).trim_prefix("X").to_float() is some(mm) and from_mm(mm) == x
}

test "a program sets its modes, writes the words that each move has, and ends" {
  arc = Move {
    motion: :clockwise,
    x: 0,
    y: 0,
    to_center: Position { x: -500_000, y: 0 },
    speed: 90,
  }

  expect program_text([:move(arc), :move(Move { z: 5_000_000 })])
    == "G17 G21 G40 G91.1 G90 G94\nG2 X0 Y0 I-0.5 J0 F90\nZ5\nM2\n"
}
