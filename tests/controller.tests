// A strict controller, which runs a program's text and fails the test at anything unsafe, unclear
// or repeated. It shares no code with the package.

import gcode { Machine, Point, Tool }
import math { tau }
import ./pieces { Piece, bearing, distance }

// The first line of every program.
pub const modes = "G17 G21 G40 G91.1 G90 G94"

// What was drawn at one depth, from when the tool got there until it was lifted or went deeper.
pub data Mark { tool: Int, start: Point, depth: F64?, follows_lift: Bool, pieces: List<Piece> = [] }

pub data Controller {
  machine: Machine,
  home: Point,
  position: Point,
  tool: Int?,
  has_tool_length: Bool = false,     // G43 has applied the length of the tool that's loaded.
  pause_owed: Duration = 0s,         // Until the servo or the spindle has done as it was told.
  settings: Map<Text, F64> = Map(),  // By letter. A setting that's missing could be anything.
  has_modes: Bool = false,           // If not, it may be in inches, or take places as distances.
  is_spinning: Bool = false,
  marks: List<Mark> = [],
  rapid_travel: F64 = 0.0,
}

// The machine's home has to be on its grid, since nothing here rounds it.
pub fn run(machine: Machine, text: Str) -> Controller {
  home = machine.home else machine.area.min
  tool = if machine.tool_change is :fixed { machine.tools.first()?.number } else { none }
  var controller = Controller { machine, home, position: home, tool }
  lines = text.lines()
  expect lines[lines.size - 1] == "M2"
  for line in lines[..lines.size - 1] { controller.obey(line) }
  expect controller.is_raised() and controller.position == home
  expect machine.lift is :servo(_) or not controller.is_spinning

  // Only the M5 that ends a program goes without its pause, and nothing comes between it and M2.
  expect controller.pause_owed == 0s or lines[lines.size - 2] == "M5"
  expect lines[lines.size - 3] != "M5"
  controller
}

fn number(text: Str) -> F64 { text.to_float() else panic("{text} isn't a number") }

fn Controller.is_raised(self) -> Bool {
  match @machine.lift {
    :z_axis(axis) => @settings.get("Z") == axis.up
    :servo(servo) => @is_spinning and @settings.get("S") == F64(servo.up)
  }
}

fn Controller.is_lowered(self) -> Bool {
  match @machine.lift {
    :z_axis(axis) => if axis.work is some(work) {
      @depth() is some(depth) and 0.0 <= depth <= work.max_depth.round_to(6)
    } else {
      @settings.get("Z") == axis.down
    }
    :servo(servo) => @is_spinning and @settings.get("S") == F64(servo.down)
  }
}

// How far the tool is past the work's surface, to the nanometer.
fn Controller.depth(self) -> F64? {
  :z_axis(axis) = @machine.lift else return none
  work = try axis.work
  z = try @settings.get("Z")
  ((z - work.surface) * (axis.down - axis.up).sign()).round_to(6)
}

fn Controller.obey(edit self, line: Str) {
  was_lowered = @is_lowered()
  depth_before = @depth()
  expect line.starts_with("G4 P") == (@pause_owed > 0s)
  expect (line == modes) == not @has_modes
  if line == modes {
    @has_modes = true
  } else if line.strip_prefix("G4 P") is some(seconds) {
    expect number(seconds).is_near(@pause_owed.float_seconds(), 1e-9)
    @pause_owed = 0s
  } else if line.strip_prefix("M0 (MSG, load tool ") is some(rest) {
    expect @machine.tool_change is :manual
    ending = if @machine.lift is :z_axis(_) { " at the length that Z was zeroed for)" } else { ")" }
    @load(rest.strip_suffix(ending) else panic("{line} should end with {ending}"))
  } else if line.strip_suffix(" M6") is some(rest) {
    expect @machine.tool_change is :automatic
    @load(rest.trim_prefix("T"))
  } else if line.strip_prefix("G43") is some(rest) {
    expect @machine.tool_change is :automatic and @machine.lift is :z_axis(_)
    @has_tool_length = rest.is_empty() or rest == " H{@loaded_tool().number}"
  } else if line == "M5" {
    expect @is_raised() and @machine.lift is :z_axis(_)
    if @is_spinning and @loaded_tool().spindle is some(spindle) { @pause_owed = spindle.spin_up }
    @is_spinning = false
  } else if line.contains("S") {
    @spin(line)
  } else {
    @move(line)
  }

  if @is_lowered() and (not was_lowered or @depth() != depth_before) {
    @start_mark(follows_lift: not was_lowered)
  }
}

fn Controller.spin(edit self, line: Str) {
  expect line.starts_with("M3 ") == not @is_spinning
  @is_spinning = true
  @set(line.trim_prefix("M3 "))
  if @machine.lift is :servo(servo) {
    expect @is_raised() or @is_lowered()
    @pause_owed = servo.pause
  } else {
    expect @is_raised()
    spindle = @loaded_tool().spindle else panic("this tool mustn't spin")
    @pause_owed = spindle.spin_up
  }
}

fn Controller.load(edit self, tool: Str) {
  expect @is_raised() and (@machine.lift is :servo(_) or not @is_spinning)
  expect @position == @home and tool.to_int() is some(wanted) and wanted != @tool
  @tool = tool.to_int()
  @settings = Map()
  @has_modes = false
  @has_tool_length = false
  @is_spinning = false
}

fn Controller.loaded_tool(self) -> Tool {
  @machine.tools.first_where(each => each.number == @tool) else panic("no tool is loaded")
}

fn Controller.start_mark(edit self, follows_lift: Bool) {
  tool = @loaded_tool()
  if @machine.lift is :z_axis(_) { expect @is_spinning == (tool.spindle is not none) }
  if tool.spindle is some(spindle) { expect @settings.get("S") == F64(spindle.rpm) }
  expect @settings.has("X") and @settings.has("Y")
  @marks.push(Mark { tool: tool.number, start: @position, depth: @depth(), follows_lift })
}

fn Controller.set(edit self, word: Str) {
  expect @settings.get(word[..1]) != number(word[1..])
  @settings[word[..1]] = number(word[1..])
}

fn Controller.setting(self, letter: Str) -> F64 {
  @settings.get(letter) else panic("{letter} is needed, and hasn't been set")
}

fn Controller.move(edit self, line: Str) {
  was_raised = @is_raised()
  var offsets = List<F64>()
  for word in line.words() {
    if word[0] is 'I' | 'J' { offsets.push(number(word[1..])) } else { @set(word) }
  }

  expect offsets.size == if @setting("G") >= 2.0 { 2 } else { 0 }
  expect line.contains("Z") != (line.contains("X") or line.contains("Y"))
  if line.contains("Z") {
    expect @setting("G") == 1.0
    expect @machine.lift is :z_axis(axis) and @setting("F") == F64(axis.speed)
    expect @is_raised() or @is_lowered()
    if @machine.tool_change is :automatic { expect @has_tool_length }
    return
  }

  end = Point(@setting("X"), @setting("Y"))
  @expect_inside(end)

  // A place on the grid is written to the nearest nanometer.
  for place in [end.x, end.y] {
    expect place.is_near((place / @machine.grid).round() * @machine.grid, 0.51e-6)
  }

  if @setting("G") == 0.0 {
    expect was_raised
    @rapid_travel += distance(@position, end)
  } else {
    expect @is_lowered()
    speed = @setting("F").to_int() else panic("a speed is a whole number")
    var piece = Piece { start: @position, end, speed }
    if offsets is [i, j] {
      piece = @bent(piece, Point(@position.x + i, @position.y + j))
    }

    @marks[@marks.size - 1].pieces.push(piece)
  }

  @position = end
}

fn Controller.bent(self, line: Piece, center: Point) -> Piece {
  radius = distance(center, line.start)
  expect @machine.supports_arcs and radius <= @machine.max_arc_radius + 1e-6
  expect radius.is_near(distance(center, line.end), 2e-6)  // GRBL allows 0.005.
  turn = (bearing(center, line.end) - bearing(center, line.start)).floor_mod(tau)
  arc = Piece { ..line, center, angle: if @setting("G") == 2.0 { turn - tau } else { turn } }
  for point in arc.samples() { @expect_inside(point) }
  arc
}

// The allowance is for this file's own float error, and is a thousandth of the least that's
// written.
fn Controller.expect_inside(self, point: Point) {
  expect @machine.area.min.x - 1e-9 <= point.x <= @machine.area.max.x + 1e-9
  expect @machine.area.min.y - 1e-9 <= point.y <= @machine.area.max.y + 1e-9
}
