// Writes drawing and cutting paths as G-code, for a pen plotter, an engraver or a craft cutter.
//
// Describe a Machine, build some Strokes, and call `write`. Lengths are in millimeters, and speeds
// in millimeters a minute.

pub module

must only panic explicitly

import ./core/block { Block }
import ./core/depths
import ./core/drawing
import ./core/length
import ./core/machine as machines
import ./core/measures
import ./core/odometer
import ./core/planner
import ./core/safety
import ./core/setup { Setup, makes_sense }
import ./core/spelling { spelled }
import ./core/stroke
import ./core/touch { touches }

pub type Point = length.Point
pub type Rectangle = length.Rectangle

pub type Machine = machines.Machine
pub type Lift = machines.Lift
pub type ZAxis = machines.ZAxis
pub type Work = machines.Work
pub type Servo = machines.Servo
pub type Tool = machines.Tool
pub type Spindle = machines.Spindle
pub type ToolChange = machines.ToolChange
pub type MachineError = machines.MachineError

pub type Stroke = stroke.Stroke
pub type Segment = stroke.Segment
pub type Problem = stroke.Problem
pub type StrokeError = stroke.StrokeError

pub type Travel = odometer.Travel

pub data Program {
  text: Text,
  extent: Rectangle?,  // Around all that the lowered tool touches. It's none if there's no stroke.
  travel: Travel,      // From home, and back to it.
  depth: F64?,         // The greatest that it reaches. It's none if there's no work or no stroke.
}

// Returns a program that draws the strokes in order, and then goes home with the tool raised.
pub fn write(machine: Machine, strokes: [Stroke]) -> Program fails MachineError | StrokeError {
  claim (fails MachineError) == not makes_sense(machine)
  claim if fails stroke.StrokeError(error) {
    any setup: Setup {
      setup.describes(machine) and drawing.is_justified(setup, strokes, error)
    }
  }

  // Raising the tool takes it away from the work, by the caller's own account of which way that is.
  claim if succeeds and machine.lift is :z_axis(axis) {
    length.from_mm(axis.up) is some(up)
      and length.from_mm(axis.down) is some(down)
      and if axis.points_down { up < down } else { up > down }
  }

  claim if any given in strokes { drawing.has_negative_radius(given) } { fails }
  claim if any given in strokes { drawing.has_major_arc_to_own_start(given) } { fails }

  // The text is that of blocks which keep every rule, on the machine that the caller described.
  claim if succeeds {
    any setup: Setup, blocks: List<Block> {
      setup.describes(machine)
        and result.text == spelled(blocks)
        and safety.is_sound(setup, blocks)
        and drawing.draws_all(setup, strokes, touches(setup, blocks))
        and identical(result.travel, measures.travel_of(setup, blocks))
        and identical(
          result.extent,
          measures.extent_of(touches(setup, blocks)).map(bounds => bounds.to_rectangle()),
        )
        and measures.is_depth_of(setup, touches(setup, blocks), result.depth)
    }
  }

  toolpath = planner.plan(Setup(machine), strokes)
  Program {
    text: block.program_text(toolpath.blocks),
    extent: toolpath.odometer.extent.map(bounds => bounds.to_rectangle()),
    travel: toolpath.odometer.travel,
    depth: if toolpath.setup.work() is none {
      none
    } else {
      toolpath.odometer.depth.map(length.to_mm)
    },
  }
}
