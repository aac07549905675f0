const ten = Step { nanometers: 10, extra_parts: 0 }

fn snapped(wanted: Length) -> Length? { Axis { low: -100, high: 107, step: ten }.snap(wanted) }

test snapped {
  14   => 10
  15   => 20
  -15  => -10  // Ties go up on both sides of zero, so a shape rounds alike wherever it is.
  -16  => -20
  -105 => -100
  -106 => none
  107  => 100  // 110 is nearer, but it's outside.
  112  => 100
  113  => none
}

test "an axis needs a place to stand" {
  expect Axis.between(1, 9, ten) is none
  expect Axis.between(10, 0, ten) is none
  expect Axis.between(1, 10, ten) is not none
}

test "a step that's a whole number of nanometers is held exactly" (nanometers: Length) {
  expect Step.from_mm(to_mm(nanometers))
    == if nanometers >= 1 { some(Step { nanometers, extra_parts: 0 }) } else { none }
}
