// A block is one instruction of a G-code program. This module says how each is spelled.

import ./length { Length, Position }
import ./spelling {
  fraction_digits, lines_of, pause_line, spelled, spin_line, starts_a_line, with_move, with_integer,
  with_millionths, with_word,
}

pub table Motion   | code: Int {
  rapid            | 0
  line             | 1
  clockwise        | 2
  counterclockwise | 3
}

// A word that's none isn't written, and the machine keeps what it had.
pub data Move {
  motion: Motion? = none,
  x: Length? = none,
  y: Length? = none,
  z: Length? = none,
  to_center: Position? = none,  // From an arc's start. It's the one word that doesn't persist.
  speed: Int? = none,
}

// Turns on the spindle's output (M3) and sets its level (S), and then waits for that to take
// effect. A pen's servo is wired to the same output.
pub data Spin { turns_on: Bool = true, level: Int?, pause: Duration }

// Whether a pause for a change by hand only names the tool, or also says how long it has to be.
pub type PauseWording = tool_only | tool_and_length

pub type Block =
  | move(Move)
  | spin(Spin)
  | stop_spindle
  | wait(Duration)
  | ask_for_tool(Int, PauseWording)
  | change_tool(Int)
  | set_modes
  | use_tool_length(Int?)  // G43. With no number, it's that of whichever tool is loaded.

// The XY plane, millimeters, no cutter compensation, arc centers from the arc's start, absolute
// positions, and speeds per minute. An earlier program or a tool change may have altered them.
const modes = "G17 G21 G40 G91.1 G90 G94"
const preamble = modes + "\n"

pub fn program_text(blocks: [Block]) -> Text {
  claim result == spelled(blocks)

  var text: Text = preamble
  for done, block in blocks {
    invariant text == preamble + lines_of(blocks[..done]) and text.bytes.last() == '\n'

    match block {
      :move(move) => add_move(edit text, move)
      :spin(spin) => add_spin(edit text, spin)
      :stop_spindle => text.add("M5")
      :wait(pause) => add_pause(edit text, pause)
      :ask_for_tool(number, :tool_only) => text.add("M0 (MSG, load tool {number})")
      :ask_for_tool(number, :tool_and_length) =>
        text.add("M0 (MSG, load tool {number} at the length that Z was zeroed for)")
      :change_tool(number) => text.add("T{number} M6")
      :set_modes => text.add(modes)
      :use_tool_length(some(number)) => text.add("G43 H{number}")
      :use_tool_length(none) => text.add("G43")
    }

    text.push('\n')
  }

  text.add("M2\n")
  text
}

fn add_move(edit text: Text, move: Move) {
  proved require text.bytes.last() == '\n'
  claim text == old text + with_move([], move)

  proof starts_a_line(text, move)
  if move.motion is some(motion) { add_word(edit text, "G", motion.code) }
  if move.x is some(x) { add_millionths(edit text, "X", x) }
  if move.y is some(y) { add_millionths(edit text, "Y", y) }
  if move.z is some(z) { add_millionths(edit text, "Z", z) }
  if move.to_center is some(offset) {
    add_millionths(edit text, "I", offset.x)
    add_millionths(edit text, "J", offset.y)
  }

  if move.speed is some(speed) { add_word(edit text, "F", speed) }
}

fn add_spin(edit text: Text, spin: Spin) {
  proved require text.bytes.last() == '\n'
  claim text == old text + spin_line(spin)

  if spin.turns_on { add_word(edit text, "M", 3) }
  if spin.level is some(level) { add_word(edit text, "S", level) }
  if spin.pause > 0s {
    text.push('\n')
    add_pause(edit text, spin.pause)
  }
}

fn add_pause(edit text: Text, pause: Duration) {
  claim text == old text + pause_line(pause)

  text.add("G4")
  add_millionths(edit text, "P", pause.micros())
}

fn add_letter(edit text: Text, letter: Str) {
  if not text.ends_with("\n") { text.push(' ') }
  text.add(letter)
}

fn add_word(edit text: Text, letter: Str, number: Int) {
  proved require text.size > 0
  claim text == with_integer(old text, letter, number)

  add_letter(edit text, letter)
  text.add_int(number)
}

// Writes the exact number, with no trailing zeros.
fn add_millionths(edit text: Text, letter: Str, millionths: Int) {
  require millionths > Int.min_value()
  proved require text.size > 0
  claim text == with_millionths(old text, letter, millionths)

  add_letter(edit text, letter)
  if millionths < 0 { text.push('-') }
  text.add_int(millionths.abs() / 1_000_000)
  var fraction = millionths.abs() % 1_000_000
  if fraction > 0 { text.push('.') }
  spec whole = text + fraction_digits(fraction, 6)
  for place in 0..6 {
    invariant text + fraction_digits(fraction, 6 - place) == whole and 0 <= fraction < 1_000_000

    if fraction == 0 { break }
    text.add_int(fraction / 100_000)
    fraction = fraction % 100_000 * 10
  }
}
