import ./length { Point }
import ./machine { ZAxis }

const pen_lift = ZAxis { up: 5.0, down: 0.0, speed: 600 }

const plotter = Machine {
  area: Rectangle { min: Point(-10.0, 0.013), max: Point(297.0, 210.0) },
  grid: 0.0125,
  max_speed: 6000,
  lift: :z_axis(pen_lift),
}

test "home is the first grid point of the area, unless it's given" {
  expect Setup(plotter).home == Position { x: -10_000_000, y: 25_000 }
  expect Setup(Machine { ..plotter, home: Point(1.0, 2.0) }).home
    == Position { x: 1_000_000, y: 2_000_000 }
  expect Setup(Machine { ..plotter, home: Point(-11.0, 2.0) }) fails :bad_home
}

test "a grid has to be a positive length" {
  expect Setup(Machine { ..plotter, grid: each(0.0, -0.1, 1e-7, 1e10, F64.nan()) }) fails :bad_grid
}

test "an area can't be backward, endless, or between two grid lines" {
  area = Rectangle {
    ..plotter.area,
    max: Point(297.0, each(-5.0, F64.infinity(), F64.nan(), 0.02)),
  }

  expect Setup(Machine { ..plotter, area }) fails :bad_area
}

test "a machine has to be able to move" {
  expect Setup(Machine { ..plotter, max_speed: 0 }) fails :bad_max_speed
}

test "a Z axis has to lift, at a speed that the machine has" {
  axis = each(
    ZAxis { ..pen_lift, up: 0.0 },
    ZAxis { ..pen_lift, down: F64.nan() },
    ZAxis { ..pen_lift, speed: 0 },
    ZAxis { ..pen_lift, speed: 6001 },
  )

  expect Setup(Machine { ..plotter, lift: :z_axis(axis) }) fails :bad_lift
}

// `sign` says which way Z points.
fn with_work(sign: F64, surface: F64, max_depth: F64) -> Machine {
  work = Work { surface: sign * surface, max_depth }
  Machine {
    ..plotter,
    lift: :z_axis(ZAxis {
      up: sign * 5.0,
      down: sign * -0.2,
      speed: 300,
      work,
      points_down: sign < 0.0,
    }),
  }
}

test "the surface is between up and down, and isn't at up" {
  surface = each(5.0, 4.999_999_6, 6.0, -0.3, -0.200_001, F64.nan(), F64.infinity())
  expect Setup(with_work(each(1.0, -1.0), surface, each(3.0, 10.0))) fails :bad_work
}

test "max_depth reaches down, and both it and the Z that it allows can be read" {
  (surface, max_depth) = each(
    (0.0, 0.1),
    (0.0, 0.199_999),
    (0.0, -3.0),
    (0.0, F64.infinity()),
    (0.0, F64.nan()),
    (1.0, 1e9 + 0.5),
    (-0.000_001, 1e9),
  )

  expect Setup(with_work(each(1.0, -1.0), surface, max_depth)) fails :bad_work
}

test "work that's just within those limits is accepted" {
  (surface, max_depth) = each((-0.2, 0.0), (0.0, 0.2), (4.999_999, 5.199_999), (0.0, 1e9))
  expect Setup(with_work(each(1.0, -1.0), surface, max_depth)).lift is :z_axis(heights)
    and heights.work?.max_depth == from_mm(max_depth)
}

test "a step_down has to read as a length above 0" {
  step_down = each(0.000_000_4, 0.0, -1.0, 1.1e9, F64.infinity(), F64.nan())
  machine = Machine { ..with_work(1.0, 0.0, 3.0), tools: [Tool { number: 7, step_down }] }
  expect Setup(machine) fails :bad_step_down(7)
}

test "a step_down needs a machine with work" {
  lift = each(plotter.lift, :servo(Servo { up: 30, down: 90 }))
  machine = Machine { ..plotter, lift, tools: [Tool { number: 7, step_down: 1.0 }] }
  expect Setup(machine) fails :bad_step_down(7)
}

test "a servo has to lift, with settings that can be written" {
  servo = each(
    Servo { up: 30, down: 30 },
    Servo { up: -1, down: 30 },
    Servo { up: 30, down: -1 },
    Servo { up: 0, down: 30, pause: -1ms },
  )

  expect Setup(Machine { ..plotter, lift: :servo(servo) }) fails :bad_lift
}

test "no number of lines could meet a tolerance of nothing" {
  expect Setup(Machine {
    ..plotter,
    arc_tolerance: each(0.0, -1.0, 1e-7, F64.nan()),
  }) fails :bad_arc_tolerance
}

test "the largest arc has to have a size" {
  expect Setup(Machine {
    ..plotter,
    max_arc_radius: each(0.0, -1.0, F64.nan()),
  }) fails :bad_max_arc_radius
}

test "the area's least corner is checked too, and the failure says what to mend" {
  area = Rectangle { ..plotter.area, min: Point(each(300.0, F64.nan()), 0.0) }
  expect Setup(Machine { ..plotter, area }) fails :bad_area
  expect "{MachineError.bad_area}".starts_with("the machine's area must hold a grid point")
}
