// The text that a list of blocks stands for. Only claims use this.

part proofs/spelling

import ./block { Block, Motion, Move, Spin }

pub spec fn spelled(blocks: [Block]) -> [u8] {
  line_of(:set_modes) + "\n" + lines_of(blocks) + "M2\n"
}

pub spec fn lines_of(blocks: [Block]) -> [u8] { blocks.flat_map(block => line_of(block) + "\n") }

pub spec fn line_of(block: Block) -> [u8] {
  opaque
  match block {
    :move(move) => with_move([], move)
    :spin(spin) => spin_line(spin)
    :stop_spindle => "M5"
    :wait(pause) => pause_line(pause)
    :ask_for_tool(tool, :tool_only) => "M0 (MSG, load tool " + signed_decimal(tool) + ")"
    :ask_for_tool(tool, :tool_and_length) =>
      "M0 (MSG, load tool " + signed_decimal(tool) + " at the length that Z was zeroed for)"
    :change_tool(tool) => "T" + signed_decimal(tool) + " M6"
    :set_modes => "G17 G21 G40 G91.1 G90 G94"
    :use_tool_length(some(tool)) => "G43 H" + signed_decimal(tool)
    :use_tool_length(none) => "G43"
  }
}

pub spec fn with_move(line: [u8], move: Move) -> [u8] {
  g = with_integer(line, "G", g_number(move.motion))
  x = with_millionths(g, "X", move.x)
  y = with_millionths(x, "Y", move.y)
  z = with_millionths(y, "Z", move.z)
  i = with_millionths(z, "I", move.to_center?.x)
  j = with_millionths(i, "J", move.to_center?.y)
  with_integer(j, "F", move.speed)
}

spec fn g_number(motion: Motion?) -> Int? {
  known = try motion
  match known {
    :rapid => 0
    :line => 1
    :clockwise => 2
    :counterclockwise => 3
  }
}

// The pause is a line of its own.
pub spec fn spin_line(spin: Spin) -> [u8] {
  line = with_integer(if spin.turns_on { "M3" } else { "" }, "S", spin.level)
  if spin.pause > 0s { line + "\n" + pause_line(spin.pause) } else { line }
}

// A pause is in seconds.
pub spec fn pause_line(pause: Duration) -> [u8] { "G4 P" + millionths_text(pause.micros()) }

pub spec fn with_integer(line: [u8], letter: [u8], number: Int?) -> [u8] {
  opaque
  if number is some(n) { with_word(line, letter + signed_decimal(n)) } else { line }
}

pub spec fn with_millionths(line: [u8], letter: [u8], number: Int?) -> [u8] {
  opaque
  if number is some(n) { with_word(line, letter + millionths_text(n)) } else { line }
}

// One space goes between two words of a line.
pub spec fn with_word(text: [u8], word: [u8]) -> [u8] {
  if text.is_empty() or text.last() == '\n' { text + word } else { text + " " + word }
}

pub spec fn millionths_text(n: Int) -> [u8] {
  opaque
  fraction = n.abs() % 1_000_000
  (if n < 0 { "-" } else { "" })
    + signed_decimal(n.abs() / 1_000_000)
    + if fraction > 0 { "." + fraction_digits(fraction, 6) } else { "" }
}

pub spec fn fraction_digits(millionths: Int, places: Int) -> [u8] {
  if places <= 0 or millionths <= 0 { return [] }
  signed_decimal(millionths / 100_000) + fraction_digits(millionths % 100_000 * 10, places - 1)
}

// A controller reads back just the number that was meant, to the last digit.
pub proof fn millionths_read_back(n: Int) {
  claim signed_value(millionths_text(n)) == n

  unsigned_reads_back(n.abs())
}

// These three give the millionths that a decimal stands for.
spec fn signed_value(text: [u8]) -> Int {
  if text.first() == '-' { -unsigned_value(text[1..]) } else { unsigned_value(text) }
}

spec fn unsigned_value(text: [u8]) -> Int {
  point = text.find_where(c => c == '.') else return value_of_digits(text, 10) * 1_000_000
  value_of_digits(text[..point], 10) * 1_000_000 + fraction_value(text[point + 1..])
}

spec fn fraction_value(digits: [u8]) -> Int {
  first = digits.first() else return 0
  (digit_of(first) * 1_000_000 + fraction_value(digits[1..])) / 10
}
