// Rounding its center can take half a turn a little past that.
test "an arc of more than half a turn is measured the long way round" {
  arc = GridArc {
    start: Position { x: 1_000_000, y: 0 },
    end: Position { x: 0, y: 1_000_000 },
    to_center: Position { x: -1_000_000, y: 0 },
    is_clockwise: true,
  }

  expect arc_length_mm(arc).is_near(0.75 * tau, 1e-12)
  expect arc_length_mm(GridArc { ..arc, is_clockwise: false }).is_near(0.25 * tau, 1e-12)
}
