part of spelling

// What's added to a new line doesn't depend on the lines above it.
pub proof fn starts_a_line(above: [u8], move: Move) {
  require above.last() == '\n'
  claim with_move(above, move) == above + with_move([], move)

  g = with_integer([], "G", g_number(move.motion))
  x = with_millionths(g, "X", move.x)
  y = with_millionths(x, "Y", move.y)
  z = with_millionths(y, "Z", move.z)
  i = with_millionths(z, "I", move.to_center?.x)

  // The prover needs no help with the first word or the last.
  continues_a_line(above, g, "X", move.x)
  continues_a_line(above, x, "Y", move.y)
  continues_a_line(above, y, "Z", move.z)
  continues_a_line(above, z, "I", move.to_center?.x)
  continues_a_line(above, i, "J", move.to_center?.y)
}

proof fn continues_a_line(above: [u8], line: [u8], letter: [u8], number: Int?) {
  require above.last() == '\n'
  claim with_integer(above + line, letter, number) == above + with_integer(line, letter, number)
  claim with_millionths(above + line, letter, number)
    == above + with_millionths(line, letter, number)
}

proof fn unsigned_reads_back(n: Int) {
  require n >= 0
  claim unsigned_value(millionths_text(n)) == n and millionths_text(n).first() != '-'

  fraction_reads_back(n % 1_000_000, 6)
}

proof fn fraction_reads_back(millionths: Int, places: Int) {
  require 0 <= places <= 6, 0 <= millionths < 1_000_000, millionths % unit(places) == 0
  claim fraction_value(fraction_digits(millionths, places)) == millionths

  if places > 0 and millionths > 0 {
    rest = millionths % 100_000 * 10
    fraction_reads_back(rest, places - 1)
  }
}

// The millionths that a 1 stands for, at so many places after the point.
spec fn unit(places: Int) -> Int {
  [1_000_000, 100_000, 10_000, 1000, 100, 10, 1].get(places) else 1
}
