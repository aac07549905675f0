// A program as it's being built. Every block gets into it through `emit`.

import ./block { Block, Motion, Move, Spin }
import ./bulge { GridArc }
import ./length { Position }
import ./machine { Tool }
import ./modal { State }
import ./odometer { Odometer }
import ./setup { Setup }

pub type Toolpath {
  pub readonly setup: Setup,
  pub readonly blocks: List<Block> = [],
  pub readonly state: State = State {},
  pub readonly odometer: Odometer,
  tool: Tool? = none,
}

// The tool may have been left down, so the first thing that a program does is raise it.
pub fn Toolpath.new(take setup: Setup) -> Toolpath {
  var toolpath = Toolpath { odometer: Odometer(setup.home), setup }
  toolpath.raise()
  toolpath
}

fn Toolpath.emit(edit self, block: Block) {
  if @state.shorten(block) is some(short) { @blocks.push(short) }
}

// A Z axis lifts at a set speed, since a rapid move mustn't start with the tool in the work.
pub fn Toolpath.raise(edit self) {
  match @setup.lift {
    :z_axis(heights) => @emit(:move(Move { motion: :line, z: heights.up, speed: heights.speed }))
    :servo(servo) => @emit(:spin(Spin { level: servo.up, pause: servo.pause }))
  }
}

pub fn Toolpath.lower(edit self) {
  match @setup.lift {
    :z_axis(heights) => @emit(:move(Move { motion: :line, z: heights.down, speed: heights.speed }))
    :servo(servo) => @emit(:spin(Spin { level: servo.down, pause: servo.pause }))
  }

  @odometer.add_dot()
}

// Raises the tool if it's down, and makes a rapid move.
pub fn Toolpath.travel_to(edit self, end: Position) {
  @raise()
  @emit(:move(Move { motion: :rapid, x: end.x, y: end.y }))
  @odometer.add_rapid(end)
}

pub fn Toolpath.line_to(edit self, end: Position, speed: Int) {
  @emit(:move(Move { motion: :line, x: end.x, y: end.y, speed }))
  @odometer.add_line(end)
}

pub fn Toolpath.add_arc(edit self, arc: GridArc, speed: Int) {
  motion: Motion = if arc.is_clockwise { :clockwise } else { :counterclockwise }
  @emit(:move(Move { motion, x: arc.end.x, y: arc.end.y, to_center: arc.to_center, speed }))
  @odometer.add_arc(arc)
}

// Loads a tool and starts its spindle, unless it's the one in use.
pub fn Toolpath.use_tool(edit self, tool: Tool) {
  if @tool == tool { return }
  match @setup.tool_change {
    :fixed => {}
    :manual => {
      @prepare_for_change()
      @emit(:ask_for_tool(tool.number))
    }
    :automatic => {
      @prepare_for_change()
      @emit(:change_tool(tool.number))
      if @setup.lift is :z_axis(_) { @emit(:use_tool_length(tool.number)) }
    }
  }

  @tool = tool
  @raise()
  if tool.spindle is some(spindle) {
    @emit(:spin(Spin { level: spindle.rpm, pause: spindle.spin_up }))
  }
}

// A servo's output stays on, since it's what holds the pen up.
fn Toolpath.prepare_for_change(edit self) {
  @travel_to(@setup.home)
  if @setup.lift is :z_axis(_) { @emit(:stop_spindle) }
}

pub fn Toolpath.finish(edit self) {
  @travel_to(@setup.home)
  if @tool is some(tool) and tool.spindle is not none { @emit(:stop_spindle) }
}
