test from_mm {
  0.0            => 0
  0.1 + 0.2      => 300_000
  -12.0125       => -12_012_500
  0.000_000_4    => 0
  1e9            => longest
  1.000_001e9    => none
  F64.infinity() => none
  F64.nan()      => none
}

test "every length survives a trip through millimeters" (length: Length) {
  expect from_mm(to_mm(length)) == length
}
