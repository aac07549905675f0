fn is_at(point: Point, x: F64, y: F64) -> Bool { (point.x - x).hypot(point.y - y) < 1e-9 }

const dome = Arc { start: Point(10.0, 0.0), end: Point(-10.0, 0.0), angle: pi }

test "a positive angle turns counterclockwise" {
  expect is_at(dome.point_at(0.5), 0.0, 10.0)
  expect is_at(Arc { ..dome, angle: -pi }.point_at(0.5), 0.0, -10.0)
  expect is_at(arcs_around(Point(11.0, 1.0), Point(1.0, 1.0), 90.0)[0].end, 1.0, 11.0)
}

test "more than half a turn is split at its middle" {
  arcs = each(
    arcs_between(Point(1.0, 0.0), Point(0.0, 1.0), -270.0),
    arcs_around(Point(1.0, 0.0), Point(0.0, 0.0), -270.0),
  )

  expect arcs.size == 2 and arcs[0].end == arcs[1].start
  expect is_at(arcs[0].end, -(0.5.sqrt()), -(0.5.sqrt())) and is_at(arcs[1].end, 0.0, 1.0)
}

test "a full turn ends exactly where it started" {
  expect arcs_around(Point(0.1, 0.7), Point(3.3, 9.1), each(360.0, -360.0))[1].end
    == Point(0.1, 0.7)
}

test "an arc that hardly turns is a line" {
  flat = Arc { ..dome, angle: each(0.0, 5e-324, 1e-200, -1e-12) }
  expect is_at(flat.point_at(0.25), 5.0, 0.0)
  expect flat.line_count(1e-6) == 1
}

test "the extremes are those that the arc passes" {
  expect dome.extremes().any(point => is_at(point, 0.0, 10.0))
  slanted = Arc { start: Point(4.0, -3.0), end: Point(-4.0, 3.0), angle: pi }.extremes()
  expect slanted.size == 2 and is_at(slanted[0], 5.0, 0.0) and is_at(slanted[1], 0.0, 5.0)
  expect Arc { start: Point(4.0, 3.0), end: Point(3.0, 4.0), angle: 0.28 }.extremes().is_empty()
}

test "there are just enough lines for the tolerance" {
  tolerance = each(9.9, 1.0, 0.01, 1e-6)
  count = F64(dome.line_count(tolerance) else panic("its ends are finite"))
  expect 10.0 * (1.0 - (pi / count / 2.0).cos()) <= tolerance
  expect 10.0 * (1.0 - (pi / (count - 1.0) / 2.0).cos()) > tolerance
}
