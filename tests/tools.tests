import gcode { Machine, MachineError, Point, Servo, Spindle, Stroke, StrokeError, Tool }
import ./controller { modes }
import ./samples {
  dot, engraver, knife, line, listing, plotter, router, servo_cutter, servo_start, slit,
}

const zeroed = "at the length that Z was zeroed for"
const pens: List<Tool> = [Tool { number: 1 }, Tool { number: 2 }]
const burr = Tool { number: 1, spindle: Spindle { rpm: 9000 } }  // It has the default spin_up.
const instant_servo = Servo { up: 10, down: 90, pause: 0s }

test "a fixed bit spins up before it cuts, and stops at home" {
  expect listing(Machine { ..plotter, tools: [burr] }, [line(1.0, 1.0, 2.0, 1.0)])
    == "{modes} / G1 Z5 F300 / M3 S9000 / G4 P2 / G0 X1 Y1 / G1 Z-0.2 / X2 F600 / Z5 F300 / "
      + "G0 X0 Y0 / M5 / M2"
}

test "a bit is given its own time to spin up" {
  slow = Tool { number: 1, spindle: Spindle { rpm: 24_000, spin_up: 7500ms } }
  expect listing(Machine { ..plotter, tools: [slow] }, [dot(7.0, 0.0)])
    == "{modes} / G1 Z5 F300 / M3 S24000 / G4 P7.5 / G0 X7 Y0 / G1 Z-0.2 / Z5 / G0 X0 / M5 / M2"
}

test "a tool is changed at home with its spindle stopped, and every word is then written again" {
  machine = Machine {
    ..plotter,
    tools: [burr, Tool { ..burr, number: 2 }],
    tool_change: :automatic,
  }

  cut = "G1 Z5 F300 / M3 S9000 / G4 P2 / G0 X7 Y0 / G1 Z-0.2 / Z5 / G0 X0 / M5"
  expect listing(machine, [dot(7.0, 0.0, tool: 1), dot(7.0, 0.0, tool: 2)])
    == "{modes} / G43 / G1 Z5 F300 / G0 X0 Y0 / M5 / T1 M6 / {modes} / G43 H1 / {cut} / "
      + "G4 P2 / T2 M6 / {modes} / G43 H2 / {cut} / M2"
}

fn three_tools(tool_change: gcode.ToolChange, first_spin_up: Duration = 3s) -> Machine {
  tools: List<Tool> = [
    Tool { number: 1, spindle: Spindle { rpm: 12_000, spin_up: first_spin_up } },
    Tool { number: 2, spindle: Spindle { rpm: 8000, spin_up: 1500ms } },
    Tool { number: 3 },
  ]

  Machine { ..engraver, tools, tool_change }
}

test "a bit comes to rest before the operator is asked to change it" {
  expect listing(three_tools(:manual), [dot(10.0, 10.0, tool: 1), dot(20.0, 10.0, tool: 2)])
    == "{modes} / G1 Z5 F600 / G0 X0 Y0 / M5 / M0 (MSG, load tool 1 {zeroed}) / {modes} / "
      + "G1 Z5 F600 / M3 S12000 / G4 P3 / G0 X10 Y10 / G1 Z-1 / Z5 / G0 X0 Y0 / "
      + "M5 / G4 P3 / M0 (MSG, load tool 2 {zeroed}) / {modes} / "
      + "G1 Z5 F600 / M3 S8000 / G4 P1.5 / G0 X20 Y10 / G1 Z-1 / Z5 / G0 X0 Y0 / M5 / M2"
}

test "a changer waits for the tool that's coming out, and only if that one spins" {
  strokes = [dot(10.0, 10.0, tool: 2), dot(20.0, 10.0, tool: 3), dot(30.0, 10.0, tool: 1)]
  expect listing(three_tools(:automatic), strokes)
    == "{modes} / G43 / G1 Z5 F600 / G0 X0 Y0 / M5 / T2 M6 / {modes} / G43 H2 / "
      + "G1 Z5 F600 / M3 S8000 / G4 P1.5 / G0 X10 Y10 / G1 Z-1 / Z5 / G0 X0 Y0 / "
      + "M5 / G4 P1.5 / T3 M6 / {modes} / G43 H3 / "
      + "G1 Z5 F600 / G0 X20 Y10 / G1 Z-1 / Z5 / G0 X0 Y0 / T1 M6 / {modes} / G43 H1 / "
      + "G1 Z5 F600 / M3 S12000 / G4 P3 / G0 X30 Y10 / G1 Z-1 / Z5 / G0 X0 Y0 / M5 / M2"
}

test "a bit that takes no time to spin up is changed with no pause" {
  machine = three_tools(:manual, first_spin_up: 0s)
  expect listing(machine, [dot(10.0, 10.0, tool: 1), dot(20.0, 10.0, tool: 2)])
    .contains(" / M5 / M0 (MSG, load tool 2 {zeroed}) / ")
}

test "no pause follows the M5 that ends a program" {
  expect listing(engraver, [dot(10.0, 10.0)])
    == "{modes} / G1 Z5 F600 / M3 S12000 / G4 P3 / G0 X10 Y10 / G1 Z-1 / Z5 / G0 X0 Y0 / M5 / M2"
}

test "a manual change waits for the operator, while a servo holds the pen up" {
  machine = Machine { ..plotter, lift: :servo(instant_servo), tools: pens, tool_change: :manual }
  draw = "{modes} / M3 S10 / G0 X7 Y0 / S90 / S10 / X0"
  expect listing(machine, [dot(7.0, 0.0, tool: 2), dot(7.0, 0.0, tool: 1)])
    == "{modes} / M3 S10 / G0 X0 Y0 / M0 (MSG, load tool 2) / {draw} / M0 (MSG, load tool 1) / "
      + "{draw} / M2"
}

test "on a Z axis, every pause tells the operator how long the tool has to be" {
  start = "{modes} / G1 Z5 F300"
  cut = "G0 X10 Y10 / G1 Z0 / X40 F600 / Z5 F300 / G0 X0 Y0"
  machine = Machine { ..knife, tools: pens, tool_change: :manual }
  expect listing(machine, [slit, Stroke { ..slit, tool: 2 }])
    == "{start} / G0 X0 Y0 / M5 / "
      + "M0 (MSG, load tool 1 at the length that Z was zeroed for) / {start} / {cut} / "
      + "M0 (MSG, load tool 2 at the length that Z was zeroed for) / {start} / {cut} / M2"
}

test "a program doesn't take its modes for granted after a tool change" {
  machine = Machine { ..plotter, tools: pens, tool_change: each(:manual, :automatic) }
  lines = gcode.write(machine, [dot(7.0, 0.0, tool: 2)]).text.lines()
  change =
    lines.find_where(line => line.contains("tool 2") or line == "T2 M6") else panic("no change")
  expect lines[change + 1] == modes
}

test "a changer's machine applies the length of the tool that it holds before its first lift" {
  machine = Machine { ..plotter, tools: pens, tool_change: :automatic }
  expect listing(machine, []) == "{modes} / G43 / G1 Z5 F300 / G0 X0 Y0 / M2"
}

test "a changer with a servo has no spindle to stop, and no length to apply" {
  machine = Machine { ..servo_cutter, tools: pens, tool_change: :automatic }
  expect listing(machine, [Stroke { ..slit, tool: 2 }])
    == "{servo_start} / G0 X0 Y0 / T2 M6 / {servo_start} / G0 X10 Y10 / S90 / G4 P0.2 / "
      + "G1 X40 F600 / S30 / G4 P0.2 / G0 X0 Y0 / M2"
}

test "each of a changer's tools goes down by its own steps" {
  tools: List<Tool> = [Tool { number: 1, step_down: 1.0 }, Tool { number: 2, step_down: 0.5 }]
  machine = Machine { ..router, tools, tool_change: :automatic }
  strokes = [dot(10.0, 10.0, depth: 2.0), dot(10.0, 10.0, tool: 2, depth: 1.0)]
  expect listing(machine, strokes)
    == "{modes} / G43 / G1 Z5 F300 / G0 X0 Y0 / M5 / T1 M6 / {modes} / G43 H1 / G1 Z5 F300 / "
      + "G0 X10 Y10 / G1 Z-1 / Z5 / Z-2 / Z5 / G0 X0 Y0 / T2 M6 / {modes} / G43 H2 / G1 Z5 F300 / "
      + "G0 X10 Y10 / G1 Z-0.5 / Z5 / Z-1 / Z5 / G0 X0 Y0 / M2"
  expect gcode.write(machine, strokes).depth == 2.0
}

test "strokes keep their order, and a tool is loaded only when it differs" {
  machine = Machine { ..plotter, tools: pens, tool_change: :automatic }
  program = gcode.write(machine, [1, 1, 2, 1].map(tool => dot(7.0, 0.0, tool)))
  expect program.text.lines().filter(block => block.ends_with("M6")).join(" / ")
    == "T1 M6 / T2 M6 / T1 M6"
  expect program.text.count("M5") == 1
}

test "a tool that the machine doesn't have is refused" {
  expect gcode.write(plotter, [dot(7.0, 0.0, tool: 1), dot(7.0, 0.0, tool: 2)]) fails StrokeError {
    index: 1,
    problem: :unknown_tool(2),
  }
}

test "a machine with no tools can only go home" {
  machine = Machine { ..knife, tools: [] }
  expect listing(machine, []) == "{modes} / G1 Z5 F300 / G0 X0 Y0 / M2"
  expect gcode.write(machine, [slit]) fails StrokeError { index: 0, problem: :unknown_tool(1) }
}

test "several tools need a way to change them" {
  expect gcode.write(Machine { ..plotter, tools: pens }, []) fails MachineError.needs_tool_change
}

test "a tool that makes no sense is refused" {
  machine = each(
    Machine { ..plotter, tools: [Tool { number: -1 }] },
    Machine { ..plotter, tools: [burr, burr], tool_change: :manual },
    Machine { ..plotter, tools: [Tool { ..burr, spindle: Spindle { rpm: 0 } }] },
    Machine { ..plotter, tools: [Tool { ..burr, spindle: Spindle { rpm: 1, spin_up: -1s } }] },
    Machine { ..plotter, tools: [burr], lift: :servo(instant_servo) },
  )

  expect gcode.write(machine, []) fails MachineError.bad_tool(_)
}

test "a changer can't have a tool 0, whatever the lift, and even if no stroke uses it" {
  lift = each(knife.lift, servo_cutter.lift)
  tools = each([0, 1], [1, 0]).map(number => Tool { number })
  machine = Machine { ..knife, lift, tools, tool_change: :automatic }
  strokes: List<Stroke> = each([Stroke { ..slit, tool: 0 }], [slit], [])
  expect gcode.write(machine, strokes) fails MachineError.bad_tool(0)
}

test "tool 0 may be a fixed tool" {
  expect listing(Machine { ..knife, tools: [Tool { number: 0 }] }, [Stroke { ..slit, tool: 0 }])
    == "{modes} / G1 Z5 F300 / G0 X10 Y10 / G1 Z0 / X40 F600 / Z5 F300 / G0 X0 Y0 / M2"
}

test "tool 0 may be loaded by hand, and a servo's pause says nothing of its length" {
  machine = Machine { ..servo_cutter, tools: [Tool { number: 0 }], tool_change: :manual }
  expect listing(machine, [Stroke { ..slit, tool: 0 }])
    == "{servo_start} / G0 X0 Y0 / M0 (MSG, load tool 0) / {servo_start} / G0 X10 Y10 / S90 / "
      + "G4 P0.2 / G1 X40 F600 / S30 / G4 P0.2 / G0 X0 Y0 / M2"
}
