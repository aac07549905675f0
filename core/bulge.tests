fn arc(start: (Int, Int), end: (Int, Int), is_clockwise: Bool) -> GridArc {
  GridArc {
    start: Position { x: start.0, y: start.1 },
    end: Position { x: end.0, y: end.1 },
    to_center: Position { x: -start.0, y: -start.1 },
    is_clockwise,
  }
}

test "an arc reaches its radius only on the sides that it passes" {
  expect arc((4, 3), (3, 4), false).bounds() == Bounds { left: 3, bottom: 3, right: 4, top: 4 }
  expect arc((4, 3), (3, 4), true).bounds() == Bounds { left: -5, bottom: -5, right: 5, top: 5 }
  expect arc((4, 3), (-3, 4), false).bounds() == Bounds { left: -3, bottom: 3, right: 4, top: 5 }
  expect arc((4, -3), (-4, 3), true).bounds() == Bounds { left: -5, bottom: -5, right: 4, top: 3 }
  expect arc((5, 0), (-5, 0), false).bounds() == Bounds { left: -5, bottom: 0, right: 5, top: 5 }
}

test "an arc that ends where it starts is a full circle" {
  expect arc((4, 3), (4, 3), each(true, false)).bounds()
    == Bounds { left: -5, bottom: -5, right: 5, top: 5 }
}

test "a radius that isn't whole is rounded outward, but doesn't move the ends" {
  expect arc((2, 1), (-2, 1), false).bounds() == Bounds { left: -2, bottom: 1, right: 2, top: 3 }
}

test "room is left for ends at different radii" {
  expect arc((40, 30), (36, 48), false).bounds()
    == Bounds { left: 26, bottom: 20, right: 50, top: 58 }
}

test "the largest arcs don't overflow" {
  far = Position { x: longest, y: longest }
  end = Position { x: -longest, y: -longest }
  expect GridArc { start: far, end, to_center: far, is_clockwise: true }.bounds().has(end)
}
