// Checks a caller's description of a machine, and puts it in exact units.

import ./grid { Axis, Grid, Step }
import ./length { Length, Position, Rectangle, from_mm, longest, to_mm }
import ./machine { Lift, Machine, MachineError, Servo, Spindle, Tool, ToolChange, Work }

pub type CheckedLift = z_axis(Heights) | servo(Servo)

// The way that Z grows. Code that goes between a depth and a Z does so by these two methods.
pub type Direction = away_from_work | toward_work

fn Direction.z_below(self, top: Length, depth: Length) -> Int {
  if self is :toward_work { top + depth } else { top - depth }
}

// It's negative if `z` is farther from the work than `top` is.
fn Direction.depth_below(self, top: Length, z: Length) -> Int {
  if self is :toward_work { z - top } else { top - z }
}

pub data Heights { direction: Direction, up: Length, down: Length, speed: Int, work: CheckedWork? }
  where direction.depth_below(up, down) > 0

// With no work, the only depth is 0, which stands for `down`.
fn Heights.surface(self) -> Length { @work?.surface else @down }

pub fn Heights.z_at(self, depth: Length) -> Int { @direction.z_below(@surface(), depth) }

pub data CheckedWork { surface: Length, max_depth: Length }

// The surface is between `up` and `down`, `down` is within `max_depth` of it, and the deepest Z
// that's allowed can be written.
spec fn CheckedWork.fits(self, up: Length, down: Length) -> Bool {
  (up > @surface >= down >= @surface - @max_depth >= -longest)
    or (up < @surface <= down <= @surface + @max_depth <= longest)
}

pub data CheckedTool { number: Int, spindle: Spindle?, step_down: StepDown? }

pub type StepDown = Length where it > 0

pub type Setup {
  pub readonly grid: Grid,
  pub readonly home: Position,
  pub readonly max_speed: Int,
  pub readonly lift: CheckedLift,
  pub readonly supports_arcs: Bool,
  pub readonly max_arc_radius: F64,
  pub readonly arc_tolerance: F64,
  pub readonly tools: Map<Int, CheckedTool>,
  pub readonly tool_change: ToolChange,
  pub readonly joins_strokes: Bool,
}
  claim @grid.can_reach(@home)
  claim match @lift {
    :z_axis(heights) => 1 <= heights.speed <= @max_speed
      and if heights.work is some(work) { work.fits(heights.up, heights.down) }
    :servo(servo) => servo.up != servo.down
  }
  claim every number, tool in @tools {
    tool.number == number and (tool.spindle is none or @lift is :z_axis(_))
  }
  claim @tool_change is not :fixed or @tools.size <= 1
  claim @tool_change is not :automatic or every number, _ in @tools { number >= 1 }

pub fn Setup.work(self) -> CheckedWork? {
  // Both the code and its claims call this, so a slip here would change them alike.
  claim if @lift is :z_axis(heights) { result == heights.work } else { result is none }

  if @lift is :z_axis(heights) { heights.work } else { none }
}

// How deep a stroke is if it doesn't say.
pub fn Setup.depth_of_down(self) -> Length {
  :z_axis(heights) = @lift else return 0
  heights.direction.depth_below(heights.surface(), heights.down)
}

pub spec fn Setup.allows_depth(self, depth: Int) -> Bool {
  0 <= depth <= (@work()?.max_depth else 0)
}

// Only a changer's tools have known lengths, and only a Z axis can make up for them.
pub spec fn Setup.applies_tool_length(self) -> Bool {
  @tool_change is :automatic and @lift is :z_axis(_)
}

// Says that the limits which a program is proved to keep are those that the caller gave.
pub spec fn Setup.describes(self, machine: Machine) -> Bool {
  Position.from_point(machine.area.min) == Position { x: @grid.x.low, y: @grid.y.low }
    and Position.from_point(machine.area.max) == Position { x: @grid.x.high, y: @grid.y.high }
    and Step.from_mm(machine.grid) == @grid.x.step
    and Step.from_mm(machine.grid) == @grid.y.step
    and @grid.place(machine.home else machine.area.min) == @home
    and @max_speed == machine.max_speed
    and @supports_arcs == machine.supports_arcs
    and identical(@max_arc_radius, machine.max_arc_radius)
    and identical(@arc_tolerance, machine.arc_tolerance)
    and has_just(@tools, machine.tools)
    and @tool_change == machine.tool_change
    and @joins_strokes == machine.joins_strokes
    and match machine.lift {
      :z_axis(axis) => @lift is :z_axis(heights)
        and from_mm(axis.up) == heights.up
        and from_mm(axis.down) == heights.down
        and axis.speed == heights.speed
        and if axis.work is some(work) {
          heights.work is not none and heights.work == as_read(work)
        } else {
          heights.work is none
        }
      :servo(servo) => @lift == :servo(servo)
    }
}

spec fn as_read(work: Work) -> CheckedWork? {
  CheckedWork { surface: try from_mm(work.surface), max_depth: try from_mm(work.max_depth) }
}

spec fn has_just(by_number: Map<Int, CheckedTool>, tools: [Tool]) -> Bool {
  by_number.size == tools.size
    and every tool in tools {
      by_number.get(tool.number) is some(checked) and checked.describes(tool)
    }
    and every number, checked in by_number {
      checked.number == number and any tool in tools { checked.describes(tool) }
    }
}

spec fn CheckedTool.describes(self, tool: Tool) -> Bool {
  @number == tool.number
    and @spindle == tool.spindle
    and if tool.step_down is some(given) {
      @step_down is some(step) and from_mm(given) == step
    } else {
      @step_down is none
    }
}

// Says that the machine has none of the faults that a MachineError names.
pub spec fn makes_sense(machine: Machine) -> Bool {
  grid = grid_of(machine.area, machine.grid) else return false
  grid.place(machine.home else machine.area.min) is not none
    and machine.max_speed >= 1
    and machine.max_arc_radius > 0.0
    and machine.arc_tolerance >= 0.000_001
    and can_lift(machine)
    and are_usable(machine.tools, machine)
    and (machine.tool_change is not :fixed or machine.tools.size <= 1)
}

spec fn grid_of(area: Rectangle, step_mm: F64) -> Grid? {
  step = try Step.from_mm(step_mm)
  low = try Position.from_point(area.min)
  high = try Position.from_point(area.max)
  if not (step.lands_in(low.x, high.x) and step.lands_in(low.y, high.y)) { return none }
  Grid { x: Axis { low: low.x, high: high.x, step }, y: Axis { low: low.y, high: high.y, step } }
}

spec fn can_lift(machine: Machine) -> Bool {
  match machine.lift {
    :z_axis(axis) => from_mm(axis.up) is some(up)
      and from_mm(axis.down) is some(down)
      and (if axis.points_down { up < down } else { up > down })
      and 1 <= axis.speed <= machine.max_speed
      and if axis.work is some(work) { as_read(work) is some(exact) and exact.fits(up, down) }
    :servo(servo) =>
      servo.up != servo.down and servo.up >= 0 and servo.down >= 0 and servo.pause >= 0s
  }
}

spec fn are_usable(tools: [Tool], machine: Machine) -> Bool {
  every i, tool in tools {
    tool.number >= 0
      and (tool.number != 0 or machine.tool_change is not :automatic)
      and every earlier in tools[..i] { earlier.number != tool.number }
      and if tool.spindle is some(spindle) {
        machine.lift is :z_axis(_) and spindle.rpm >= 1 and spindle.spin_up >= 0s
      }
      and if tool.step_down is some(given) {
        machine.lift is :z_axis(axis)
          and axis.work is not none
          and from_mm(given) is some(step)
          and step > 0
      }
  }
}

pub fn Setup.new(machine: Machine) -> Setup fails MachineError {
  claim succeeds == makes_sense(machine)
  claim if succeeds { result.describes(machine) }

  grid = checked_grid(machine.area, machine.grid)
  if machine.max_speed < 1 { fail :bad_max_speed }
  if not machine.max_arc_radius > 0.0 { fail :bad_max_arc_radius }
  if not machine.arc_tolerance >= to_mm(1) { fail :bad_arc_tolerance }
  Setup {
    grid,
    home: grid.place(machine.home else machine.area.min) else fail :bad_home,
    max_speed: machine.max_speed,
    lift: checked_lift(machine.lift, machine.max_speed),
    supports_arcs: machine.supports_arcs,
    max_arc_radius: machine.max_arc_radius,
    arc_tolerance: machine.arc_tolerance,
    tools: checked_tools(machine),
    tool_change: machine.tool_change,
    joins_strokes: machine.joins_strokes,
  }
}

fn checked_grid(area: Rectangle, step_mm: F64) -> Grid fails MachineError {
  claim if grid_of(area, step_mm) is some(grid) { succeeds and result == grid } else { fails }

  step = Step.from_mm(step_mm) else fail :bad_grid
  low = Position.from_point(area.min) else fail :bad_area
  high = Position.from_point(area.max) else fail :bad_area
  Grid {
    x: Axis.between(low.x, high.x, step) else fail :bad_area,
    y: Axis.between(low.y, high.y, step) else fail :bad_area,
  }
}

fn checked_lift(lift: Lift, max_speed: Int) -> CheckedLift fails MachineError {
  match lift {
    :z_axis(axis) => {
      up = from_mm(axis.up) else fail :bad_lift
      down = from_mm(axis.down) else fail :bad_lift
      direction: Direction = if axis.points_down { :toward_work } else { :away_from_work }
      if direction.depth_below(up, down) <= 0 { fail :bad_lift }
      if not 1 <= axis.speed <= max_speed { fail :bad_lift }
      work = axis.work.map(given => checked_work(given, direction, up, down))
      :z_axis(Heights { direction, up, down, speed: axis.speed, work })
    }
    :servo(servo) => {
      if servo.up == servo.down or min(servo.up, servo.down) < 0 or servo.pause < 0s {
        fail :bad_lift
      }

      :servo(servo)
    }
  }
}

fn checked_work(work: Work, direction: Direction, up: Length, down: Length) -> CheckedWork
    fails MachineError {
  surface = from_mm(work.surface) else fail :bad_work
  max_depth = from_mm(work.max_depth) else fail :bad_work
  if direction.depth_below(up, surface) <= 0 { fail :bad_work }
  if not 0 <= direction.depth_below(surface, down) <= max_depth { fail :bad_work }
  if direction.z_below(surface, max_depth).abs() > longest { fail :bad_work }
  CheckedWork { surface, max_depth }
}

fn checked_tools(machine: Machine) -> Map<Int, CheckedTool> fails MachineError {
  claim succeeds
    == (are_usable(machine.tools, machine)
      and (machine.tool_change is not :fixed or machine.tools.size <= 1))
  claim if succeeds { has_just(result, machine.tools) }

  if machine.tool_change is :fixed and machine.tools.size > 1 { fail :needs_tool_change }
  var tools = Map<Int, CheckedTool>()
  for done, tool in machine.tools {
    invariant has_just(tools, machine.tools[..done]) and are_usable(machine.tools[..done], machine)

    if not suits(tool, machine) or tools.has(tool.number) { fail :bad_tool(tool.number) }
    step_down = checked_step_down(tool, machine.lift)
    tools[tool.number] = CheckedTool { number: tool.number, spindle: tool.spindle, step_down }
  }

  tools
}

fn checked_step_down(tool: Tool, lift: Lift) -> StepDown? fails MachineError {
  given = tool.step_down else return none
  if lift is :z_axis(axis) and axis.work is not none and from_mm(given) is some(step) and step > 0 {
    return step
  }

  fail :bad_step_down(tool.number)
}

// A changer may take tool 0 to mean "unload". A servo has taken the spindle's output, so starting a
// spindle there could lower the pen.
fn suits(tool: Tool, machine: Machine) -> Bool {
  if tool.number < 0 or (tool.number == 0 and machine.tool_change is :automatic) { return false }
  spindle = tool.spindle else return true
  machine.lift is :z_axis(_) and spindle.rpm >= 1 and spindle.spin_up >= 0s
}
