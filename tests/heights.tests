import gcode { Machine, MachineError, Spindle, Stroke, Tool, Work, ZAxis }
import ./samples { knife, knife_lift, slit }

fn with_axis(axis: ZAxis) -> Machine { Machine { ..knife, lift: :z_axis(axis) } }

test "a Z axis whose up and down are swapped is refused, whatever the job" {
  work = each(none, some(Work { surface: 0.0, max_depth: 5.0 }))
  spindle = each(none, some(Spindle { rpm: 12_000 }))
  machine = Machine {
    ..with_axis(ZAxis { ..knife_lift, up: -1.0, down: 5.0, work }),
    tools: [Tool { number: 1, spindle }],
  }

  strokes: List<Stroke> = each([slit], [])
  expect gcode.write(machine, strokes) fails MachineError.bad_lift
}
