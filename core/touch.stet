// What a program does to the work, read from its finished blocks. Only claims use this.

import ./block { Block }
import ./bulge { GridArc }
import ./length { Position }
import ./modal { State }
import ./safety { depth_of_tool, is_lowered, loaded_tool, position, state_after }
import ./setup { CheckedTool, Setup }

// The tool comes down to some depth, goes straight to another, or moves across the work at some
// speed while it's down. In a safe program, it keeps its depth as it moves across.
pub spec type Touch =
  | landing(Position, CheckedTool, Int)
  | plunge(Position, Int)
  | line(Position, Position, Int)
  | arc(GridArc, Int)

pub spec fn Touch.end(self) -> Position {
  match self {
    :landing(end, _, _) | :plunge(end, _) | :line(_, end, _) => end
    :arc(arc, _) => arc.end
  }
}

spec fn Touch.speed(self) -> Int? {
  match self {
    :landing(_, _, _) | :plunge(_, _) => none
    :line(_, _, speed) | :arc(_, speed) => speed
  }
}

pub spec fn Touch.new_depth(self) -> Int? {
  match self {
    :landing(_, _, depth) | :plunge(_, depth) => depth
    :line(_, _, _) | :arc(_, _) => none
  }
}

pub spec fn touches(setup: Setup, blocks: [Block]) -> [Touch] {
  opaque
  last = blocks.last() else return []
  earlier = blocks[..blocks.size - 1]
  touches(setup, earlier) + touches_of(setup, state_after(earlier), last)
}

// There's at most one. In a safe program, a lowered tool has a known place, number and speed.
pub spec fn touches_of(setup: Setup, before: State, block: Block) -> [Touch] {
  next = before.after(block)
  depth = depth_of_tool(setup, next) else return []
  end = position(next) else return []
  tool = loaded_tool(setup, next) else return []
  if not is_lowered(setup, before) { return [:landing(end, tool, depth)] }
  if depth_of_tool(setup, before) != depth { return [:plunge(end, depth)] }

  start = position(before) else return []
  speed = next.speed else return []
  if start == end { return [] }
  if block is :move(move) and move.to_center is some(to_center) {
    [:arc(GridArc { start, end, to_center, is_clockwise: next.motion == :clockwise }, speed)]
  } else {
    [:line(start, end, speed)]
  }
}

// A line of no length isn't drawn.
pub spec fn straight(start: Position, end: Position, speed: Int) -> [Touch] {
  if start == end { [] } else { [:line(start, end, speed)] }
}

// Says that the touches go from one place to another at one speed, with no lift, by any route.
pub spec fn leads(start: Position, end: Position, speed: Int, touches: [Touch]) -> Bool {
  (if touches.last() is some(last) { last.end() } else { start }) == end
    and every touch in touches { touch.speed() == speed }
}
