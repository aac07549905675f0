import gcode { Machine, MachineError, Spindle, Stroke, Tool, Work, ZAxis }
import ./controller { modes }
import ./samples { knife, knife_lift, listing, slit }

fn with_axis(axis: ZAxis) -> Machine { Machine { ..knife, lift: :z_axis(axis) } }

test "a Z axis whose up and down are swapped is refused, whatever the job" {
  work = each(none, some(Work { surface: 0.0, max_depth: 5.0 }))
  spindle = each(none, some(Spindle { rpm: 12_000 }))
  machine = Machine {
    ..with_axis(ZAxis { ..knife_lift, up: -1.0, down: 5.0, work }),
    tools: [Tool { number: 1, spindle }],
  }

  strokes: List<Stroke> = each([slit], [])
  expect gcode.write(machine, strokes) fails MachineError.bad_lift
}

test "a Z axis that points down needs an up that's less than its down" {
  (up, down) = each((5.0, 0.0), (0.0, 0.0), (0.0, 0.000_000_4))
  machine = with_axis(ZAxis { ..knife_lift, up, down, points_down: true })
  expect gcode.write(machine, [slit]) fails MachineError.bad_lift
}

test "a Z axis that points down is raised to the lesser Z" {
  machine = with_axis(ZAxis { ..knife_lift, up: 0.0, down: 5.0, points_down: true })
  expect listing(machine, [slit])
    == "{modes} / G1 Z0 F300 / G0 X10 Y10 / G1 Z5 / X40 F600 / Z0 F300 / G0 X0 Y0 / M2"
}
