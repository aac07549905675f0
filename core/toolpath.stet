// A program as it's being built. Every block gets into it through `emit`.

import ./block { Block, Motion, Move, Spin, PauseWording }
import ./bulge { GridArc }
import ./length { Length, Position }
import ./measures {
  deepest, extent_of, one_more_touch, plus_rapid, rapid_length, travel_of, whereabouts,
}
import ./modal { State }
import ./odometer { Odometer }
import ./safety {
  can_draw, depth_of_tool, is_at_rest, is_calibrated, is_lowered, is_parked, is_raised, is_ready,
  is_safe, is_safe_block, is_spinning, loaded_tool, position, repeats_nothing, state_after,
}
import ./setup { CheckedTool, Setup }
import ./touch { Touch, straight, touches, touches_of }

pub type Toolpath {
  pub readonly setup: Setup,
  pub readonly blocks: List<Block> = [],
  pub readonly state: State = State {},
  pub readonly odometer: Odometer,
  pub readonly tool: CheckedTool? = none,
}
  claim is_safe(@setup, @blocks) and @state == state_after(@blocks)
  claim repeats_nothing(@blocks)
  claim every method { identical(@setup, old @setup) }
  claim every pub method {
    if (old self).is_measured() { @is_measured() }
  }

pub spec fn Toolpath.touches(self) -> [Touch] { touches(@setup, @blocks) }

pub spec fn Toolpath.continues(self, earlier: Toolpath) -> Bool {
  identical(@setup, earlier.setup)
    and @touches() == earlier.touches() + @touches_since(earlier)
    and if earlier.is_measured() { @is_measured() }
}

// It's still drawing, with the tool and at the depth that it had. Each block since has drawn a line
// or an arc.
pub spec fn Toolpath.stays_down(self, earlier: Toolpath) -> Bool {
  @continues(earlier)
    and @is_drawing()
    and @tool == earlier.tool
    and @state.z == earlier.state.z
    and @blocks.size == earlier.blocks.size + @touches_since(earlier).size
}

pub spec fn Toolpath.depth(self) -> Int? { depth_of_tool(@setup, @state) }

// The touches that have been added since it was `earlier`.
pub spec fn Toolpath.touches_since(self, earlier: Toolpath) -> [Touch] {
  @touches()[min(earlier.touches().size, @touches().size)..]
}

// The odometer agrees with the blocks. It's a step behind them just after `emit`.
pub spec fn Toolpath.is_measured(self) -> Bool {
  @odometer.extent == extent_of(@touches())
    and @odometer.depth == deepest(@touches())
    and identical(@odometer.travel, travel_of(@setup, @blocks))
    and @odometer.position == whereabouts(@setup, @state)
    and if is_lowered(@setup, @state) {
      @odometer.extent is some(extent) and extent.has(@odometer.position)
    }
}

pub spec fn Toolpath.is_at(self, place: Position) -> Bool {
  position(@state) == place and @odometer.position == place
}

pub spec fn Toolpath.is_drawing(self) -> Bool {
  can_draw(@setup, @state) and @is_at(@odometer.position) and @knows_its_tool()
}

// The tool that's on record is the one that the blocks have loaded and started. That's so between
// any two calls, until `finish`.
pub spec fn Toolpath.knows_its_tool(self) -> Bool {
  is_calibrated(@setup, @state)
    and if @tool is none {
      @state.tool is none and not is_spinning(@setup, @state)
    } else {
      @holds(@tool)
    }
}

pub spec fn Toolpath.holds(self, tool: CheckedTool?) -> Bool {
  loaded_tool(@setup, @state) == tool and is_ready(@setup, @state)
}

// The tool may have been left down, so the first thing that a program does is raise it.
pub fn Toolpath.new(take setup: Setup) -> Toolpath {
  claim identical(result.setup, setup) and result.knows_its_tool() and result.touches() == []
  claim result.is_measured()

  var toolpath = Toolpath { odometer: Odometer(setup.home), setup }
  toolpath.apply_tool_length(none)
  toolpath.raise()
  toolpath
}

fn Toolpath.emit(edit self, block: Block) {
  proved require @state.has_no_need_of(block) or is_safe_block(@setup, @state, block)
  claim @state
    == if (old @state).has_no_need_of(block) { old @state } else { (old @state).after(block) }
  claim @blocks.size == old @blocks.size + if (old @state).has_no_need_of(block) { 0 } else { 1 }
  claim identical(@odometer, old @odometer) and @tool == old @tool
  claim @touches() == (old self).touches() + touches_of(@setup, old @state, block)
  claim identical(
    rapid_length(@setup, @blocks),
    plus_rapid(@setup, rapid_length(@setup, old @blocks), old @state, block),
  )

  if @state.shorten(block) is some(short) { @blocks.push(short) }
}

// A Z axis lifts at a set speed, since a rapid move mustn't start with the tool in the work.
pub fn Toolpath.raise(edit self) {
  proved require is_calibrated(@setup, @state)
  claim is_raised(@setup, @state) and @touches() == (old self).touches()

  match @setup.lift {
    :z_axis(heights) => @emit(:move(Move { motion: :line, z: heights.up, speed: heights.speed }))
    :servo(servo) => @emit(:spin(Spin { level: servo.up, pause: servo.pause }))
  }
}

// Goes straight to a depth, whether the tool is raised or at another depth.
pub fn Toolpath.lower(edit self, depth: Length) {
  proved require @setup.allows_depth(depth)
  proved require @is_at(@odometer.position), @setup.grid.can_reach(@odometer.position)
  proved require @knows_its_tool(), is_ready(@setup, @state)
  proved require @depth() != depth
  claim @is_drawing() and @is_at(old @odometer.position) and @depth() == depth
  claim loaded_tool(@setup, old @state) is some(tool)
    and @touches()
      == (old self).touches()
        + if is_lowered(@setup, old @state) {
          [:plunge(@odometer.position, depth)]
        } else {
          [:landing(@odometer.position, tool, depth)]
        }

  match @setup.lift {
    :z_axis(heights) =>
      @emit(:move(Move { motion: :line, z: heights.z_at(depth), speed: heights.speed }))
    :servo(servo) => @emit(:spin(Spin { level: servo.down, pause: servo.pause }))
  }

  @odometer.add_descent(depth)
  proof one_more_touch((old self).touches(), @touches()[@touches().size - 1])
}

// Raises the tool if it's down, and makes a rapid move. It's inline because a call here made
// pecking 3% slower.
pub inline fn Toolpath.travel_to(edit self, end: Position) {
  proved require @setup.grid.can_reach(end), is_calibrated(@setup, @state)
  claim @is_at(end) and is_raised(@setup, @state) and @touches() == (old self).touches()
  claim if (old self).knows_its_tool() { @knows_its_tool() }
  claim loaded_tool(@setup, @state) == loaded_tool(@setup, old @state)
  claim is_ready(@setup, @state) == is_ready(@setup, old @state)

  @raise()
  @emit(:move(Move { motion: :rapid, x: end.x, y: end.y }))
  @odometer.add_rapid(end)
}

pub fn Toolpath.line_to(edit self, end: Position, speed: Int) {
  proved require @is_drawing(), @setup.grid.can_reach(end), 1 <= speed <= @setup.max_speed
  claim @is_drawing() and @is_at(end) and @state.z == old @state.z
  claim @touches() == (old self).touches() + straight(old @odometer.position, end, speed)
  claim @blocks.size == old @blocks.size + straight(old @odometer.position, end, speed).size

  @emit(:move(Move { motion: :line, x: end.x, y: end.y, speed }))
  @odometer.add_line(end)
  proof one_more_touch((old self).touches(), :line(old @odometer.position, end, speed))
}

pub fn Toolpath.add_arc(edit self, arc: GridArc, speed: Int) {
  proved require @is_drawing(), @setup.grid.can_reach(arc.end), 1 <= speed <= @setup.max_speed
  proved require @setup.supports_arcs, @is_at(arc.start), arc.end != arc.start
  proved require arc.stays_in(@setup.grid.area())
  claim @is_drawing() and @is_at(arc.end) and @state.z == old @state.z
  claim @touches() == (old self).touches() + [:arc(arc, speed)]
  claim @blocks.size == old @blocks.size + 1

  motion: Motion = if arc.is_clockwise { :clockwise } else { :counterclockwise }
  @emit(:move(Move { motion, x: arc.end.x, y: arc.end.y, to_center: arc.to_center, speed }))
  @odometer.add_arc(arc)
  proof one_more_touch((old self).touches(), :arc(arc, speed))
}

// Loads a tool and starts its spindle, unless it's the one in use.
pub fn Toolpath.use_tool(edit self, tool: CheckedTool) {
  proved require @knows_its_tool(), @setup.tools.get(tool.number) == tool
  claim @knows_its_tool() and @holds(tool) and @touches() == (old self).touches()
  claim @tool == tool and if old @tool == tool { identical(self, old self) }

  if @tool == tool { return }
  @load(tool)
  @tool = tool
  @raise()
  if tool.spindle is some(spindle) {
    @emit(:spin(Spin { level: spindle.rpm, pause: spindle.spin_up }))
  }
}

fn Toolpath.load(edit self, tool: CheckedTool) {
  proved require @knows_its_tool(), @setup.tools.get(tool.number) == tool, @tool != tool
  claim loaded_tool(@setup, @state) == tool and is_calibrated(@setup, @state)
  claim not is_spinning(@setup, @state) and @touches() == (old self).touches()
  claim if (old self).is_measured() { @is_measured() }

  match @setup.tool_change {
    :fixed => {}
    :manual => {
      @prepare_for_change()
      wording: PauseWording = if @setup.lift is :z_axis(_) { :tool_and_length } else { :tool_only }
      @emit(:ask_for_tool(tool.number, wording))
      @emit(:set_modes)
    }
    :automatic => {
      @prepare_for_change()
      @emit(:change_tool(tool.number))
      @emit(:set_modes)
      @apply_tool_length(tool.number)
    }
  }
}

// Where tools have lengths, a height means nothing until the loaded one's is applied.
fn Toolpath.apply_tool_length(edit self, number: Int?) {
  proved require number is none or number == @state.tool, @state.z is none

  if @setup.tool_change is :automatic and @setup.lift is :z_axis(_) {
    @emit(:use_tool_length(number))
  }
}

// A servo's output stays on, since it's what holds the pen up.
fn Toolpath.prepare_for_change(edit self) {
  proved require @knows_its_tool(), @setup.tool_change is not :fixed
  claim is_parked(@setup, @state) and is_at_rest(@setup, @state)
  claim @touches() == (old self).touches()
  claim if (old self).is_measured() { @is_measured() }

  @travel_to(@setup.home)
  if @setup.lift is :z_axis(_) { @emit(:stop_spindle) }
  if @tool?.spindle is some(spindle) { @emit(:wait(spindle.spin_up)) }
}

pub fn Toolpath.finish(edit self) {
  proved require @knows_its_tool()
  claim is_parked(@setup, @state) and @touches() == (old self).touches()

  @travel_to(@setup.home)
  if @tool is some(tool) and tool.spindle is not none { @emit(:stop_spindle) }
}
