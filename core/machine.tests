test "each failure names the part of the machine to mend" {
  (error, part) = each(
    (MachineError.bad_area, "area must"),
    (MachineError.bad_grid, "grid must"),
    (MachineError.bad_max_speed, "max_speed must"),
    (MachineError.bad_lift, "lift needs"),
    (MachineError.bad_lift, "points_down"),
    (MachineError.bad_work, "work needs"),
    (MachineError.bad_max_arc_radius, "max_arc_radius must"),
    (MachineError.bad_arc_tolerance, "arc_tolerance must"),
    (MachineError.bad_home, "home is outside"),
    (MachineError.bad_tool(7), "tool 7 needs"),
    (MachineError.bad_tool(0), "automatic changer, since many take T0 to mean unload"),
    (MachineError.bad_step_down(7), "tool 7's step_down needs"),
    (MachineError.needs_tool_change, "tool_change"),
  )

  expect "{error}".contains(part)
}
