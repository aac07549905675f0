// A program as it's being built. Every block gets into it through `emit`.

import ./block { Block, Move, Spin }
import ./length { Position }
import ./modal { State }
import ./setup { Setup }

pub type Toolpath {
  pub readonly setup: Setup,
  pub readonly blocks: List<Block> = [],
  pub readonly state: State = State {},
}

// The tool may have been left down, so the first thing that a program does is raise it.
pub fn Toolpath.new(take setup: Setup) -> Toolpath {
  var toolpath = Toolpath { setup }
  toolpath.raise()
  toolpath
}

fn Toolpath.emit(edit self, block: Block) {
  if @state.shorten(block) is some(short) { @blocks.push(short) }
}

// A Z axis lifts at a set speed, since a rapid move mustn't start with the tool in the work.
pub fn Toolpath.raise(edit self) {
  match @setup.lift {
    :z_axis(heights) => @emit(:move(Move { motion: :line, z: heights.up, speed: heights.speed }))
    :servo(servo) => @emit(:spin(Spin { level: servo.up, pause: servo.pause }))
  }
}

pub fn Toolpath.lower(edit self) {
  match @setup.lift {
    :z_axis(heights) => @emit(:move(Move { motion: :line, z: heights.down, speed: heights.speed }))
    :servo(servo) => @emit(:spin(Spin { level: servo.down, pause: servo.pause }))
  }
}

// Raises the tool if it's down, and makes a rapid move.
pub fn Toolpath.travel_to(edit self, end: Position) {
  @raise()
  @emit(:move(Move { motion: :rapid, x: end.x, y: end.y }))
}

pub fn Toolpath.line_to(edit self, end: Position, speed: Int) {
  @emit(:move(Move { motion: :line, x: end.x, y: end.y, speed }))
}
