part of spelling

// What's added to a new line doesn't depend on the lines above it.
pub proof fn starts_a_line(above: [u8], move: Move) {
  require above.last() == '\n'
  claim with_move(above, move) == above + with_move([], move)

  g = with_integer([], "G", g_number(move.motion))
  x = with_millionths(g, "X", move.x)
  y = with_millionths(x, "Y", move.y)
  z = with_millionths(y, "Z", move.z)
  i = with_millionths(z, "I", move.to_center?.x)
  j = with_millionths(i, "J", move.to_center?.y)
  continues_a_line(above, [], "G", g_number(move.motion))
  continues_a_line(above, g, "X", move.x)
  continues_a_line(above, x, "Y", move.y)
  continues_a_line(above, y, "Z", move.z)
  continues_a_line(above, z, "I", move.to_center?.x)
  continues_a_line(above, i, "J", move.to_center?.y)
  continues_a_line(above, j, "F", move.speed)
}

proof fn continues_a_line(above: [u8], line: [u8], letter: [u8], number: Int?) {
  require above.last() == '\n'
  claim with_integer(above + line, letter, number) == above + with_integer(line, letter, number)
  claim with_millionths(above + line, letter, number)
    == above + with_millionths(line, letter, number)
}

proof fn unsigned_reads_back(n: Int) {
  require n >= 0
  claim unsigned_value(millionths_text(n)) == n and millionths_text(n).first() != '-'

  whole = signed_decimal(n / 1_000_000)
  fraction = fraction_digits(n % 1_000_000, 6)
  decimal_back(n / 1_000_000)
  fraction_reads_back(n % 1_000_000, 6)
  prove whole.size > 0 and every c in whole { '0' <= c <= '9' }
  if n % 1_000_000 > 0 {
    prove millionths_text(n) == whole + "." + fraction
    prove millionths_text(n).find_where(c => c == '.') == whole.size
    prove millionths_text(n)[..whole.size] == whole
      and millionths_text(n)[whole.size + 1..] == fraction
  } else {
    prove millionths_text(n) == whole
  }
}

proof fn fraction_reads_back(millionths: Int, places: Int) {
  require 0 <= places <= 6, 0 <= millionths < 1_000_000, millionths % unit(places) == 0
  claim fraction_value(fraction_digits(millionths, places)) == millionths

  if places > 0 and millionths > 0 {
    rest = millionths % 100_000 * 10
    prove rest % unit(places - 1) == 0 by { cases places }
    fraction_reads_back(rest, places - 1)
    prove fraction_digits(millionths, places)[1..] == fraction_digits(rest, places - 1)
  }
}

// The millionths that a 1 stands for, at so many places after the point.
spec fn unit(places: Int) -> Int {
  [1_000_000, 100_000, 10_000, 1000, 100, 10, 1].get(places) else 1
}
