// How a caller describes a machine. Lengths are in millimeters, and speeds in millimeters a minute.

import ./length { Point, Rectangle }

pub data Machine {
  area: Rectangle,  // Where the tool may go, including the edges.
  grid: F64,        // Each X and Y that's written is a multiple of this, to the nanometer.
  max_speed: Int,
  lift: Lift,
  supports_arcs: Bool = false,     // Whether it has G2 and G3.
  max_arc_radius: F64 = 10_000.0,  // A controller with 32-bit floats loses microns beyond this.
  arc_tolerance: F64 = 0.01,       // How far the lines that replace an arc may be from it.
  home: Point? = none,             // Where a program starts and ends. By default, that's area.min.
  tools: List<Tool> = [Tool { number: 1 }],
  tool_change: ToolChange = :fixed,
  joins_strokes: Bool = false,  // Whether the tool stays down between strokes that touch.
}

// How the tool is raised and lowered.
pub type Lift = z_axis(ZAxis) | servo(Servo)

// The Z at which the tool is clear of the work, the Z at which it draws a stroke that has no depth
// of its own, and the speed of every move in Z.
pub data ZAxis {
  up: F64,
  down: F64,
  speed: Int,
  work: Work? = none,
  points_down: Bool = false,  // Whether Z grows toward the work, so that `up` is less than `down`.
}

// The Z of the material's top, and the deepest that anything may go. Depth is counted from the
// surface, away from `up`, whichever way Z points.
pub data Work { surface: F64, max_depth: F64 }

// A servo on the spindle's output: the S that raises the pen, the S that lowers it, and how long it
// takes to get from one to the other.
pub data Servo { up: Int, down: Int, pause: Duration = 200ms }

// A pen, a blade or a bit. Only a machine with a Z axis can have a tool that spins.
pub data Tool {
  number: Int,
  spindle: Spindle? = none,
  // The most depth that it takes in one pass. It needs a machine with work.
  step_down: F64? = none,
}

// `spin_up` is how long it takes to get up to speed or to come to rest, whichever is longer.
pub data Spindle { rpm: Int, spin_up: Duration = 2s }

// A fixed tool is the machine's only one, and is already in place. A manual change pauses the
// program for the operator (M0), and an automatic one is left to the machine (M6).
pub type ToolChange = fixed | manual | automatic

// Says which part of a Machine makes no sense.
pub type MachineError =
  | bad_area
  | bad_grid
  | bad_max_speed
  | bad_lift
  | bad_work
  | bad_max_arc_radius
  | bad_arc_tolerance
  | bad_home
  | bad_tool(Int)
  | bad_step_down(Int)
  | needs_tool_change

const spindle_needs =
  "and if it spins, a Z axis, an rpm of at least 1 and a spin_up that isn't negative"

MachineError is Shown {
  fn text(self) -> Text {
    match self {
      :bad_area => "the machine's area must hold a grid point, and be within 1,000 km of the origin"
      :bad_grid => "the machine's grid must be from 0.000001 mm to 1,000 km"
      :bad_max_speed => "the machine's max_speed must be at least 1"
      :bad_lift => "the machine's lift needs either a Z axis whose up is more than its down, or "
        + "less if points_down is on, with a speed from 1 to max_speed, or a servo whose up and "
        + "down differ, with settings that aren't negative"
      :bad_work => "the machine's work needs a surface that's between up and down, or at down, and "
        + "a max_depth that reaches down, is at most 1,000 km, and ends within that of the origin"
      :bad_max_arc_radius => "the machine's max_arc_radius must be more than 0"
      :bad_arc_tolerance => "the machine's arc_tolerance must be at least 0.000001 mm"
      :bad_home => "the machine's home is outside its area"
      :bad_tool(0) => "tool 0 can't be in an automatic changer, since many take T0 to mean unload. "
        + "Otherwise it needs a number of its own, {spindle_needs}"
      :bad_tool(number) =>
        "tool {number} needs a number of its own that isn't negative, {spindle_needs}"
      :bad_step_down(number) => "tool {number}'s step_down needs a Z axis with work, and must be "
        + "from 0.000001 mm to 1,000 km"
      :needs_tool_change => "a machine with several tools needs a manual or automatic tool_change"
    }
  }
}
