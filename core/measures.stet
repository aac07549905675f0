// The extent, travel and depth of a program, read from its finished blocks. Only claims use this.

part proofs/measures

import ./block { Block }
import ./bulge { stays_in_more }
import ./length { Bounds, Position, longest, to_mm }
import ./modal { State }
import ./odometer { Travel, arc_length_mm, distance_mm }
import ./safety { position, state_after }
import ./setup { Setup }
import ./touch { Touch, touches }

pub spec fn travel_of(setup: Setup, blocks: [Block]) -> Travel {
  Travel { drawing: drawn_length(touches(setup, blocks)), rapid: rapid_length(setup, blocks) }
}

pub spec fn drawn_length(touches: [Touch]) -> F64 {
  opaque
  last = touches.last() else return 0.0
  plus_touch(drawn_length(touches[..touches.size - 1]), last)
}

spec fn plus_touch(total: F64, touch: Touch) -> F64 {
  match touch {
    :landing(_, _, _) | :plunge(_, _) => total
    :line(start, end, _) => total + distance_mm(start, end)
    :arc(arc, _) => total + arc_length_mm(arc)
  }
}

pub spec fn rapid_length(setup: Setup, blocks: [Block]) -> F64 {
  opaque
  last = blocks.last() else return 0.0
  earlier = blocks[..blocks.size - 1]
  plus_rapid(setup, rapid_length(setup, earlier), state_after(earlier), last)
}

pub spec fn plus_rapid(setup: Setup, total: F64, before: State, block: Block) -> F64 {
  next = before.after(block)
  (start, end) = (whereabouts(setup, before), whereabouts(setup, next))
  if next.motion == :rapid and start != end { total + distance_mm(start, end) } else { total }
}

// The machine is taken to be at home when a program starts, and after a tool change.
pub spec fn whereabouts(setup: Setup, state: State) -> Position { position(state) else setup.home }

// Only a machine with work has depths to report.
pub spec fn is_depth_of(setup: Setup, touches: [Touch], mm: F64?) -> Bool {
  if setup.work() is not none and deepest(touches) is some(depth) {
    depth.abs() <= longest and identical(mm, to_mm(depth))
  } else {
    mm is none
  }
}

pub spec fn deepest(touches: [Touch]) -> Int? {
  opaque
  last = touches.last() else return none
  deepened(deepest(touches[..touches.size - 1]), last)
}

spec fn deepened(greatest: Int?, touch: Touch) -> Int? {
  depth = touch.new_depth() else return greatest
  if greatest is some(earlier) and earlier > depth { earlier } else { depth }
}

pub spec fn extent_of(touches: [Touch]) -> Bounds? {
  opaque
  last = touches.last() else return none
  widened(extent_of(touches[..touches.size - 1]), last)
}

spec fn widened(extent: Bounds?, touch: Touch) -> Bounds {
  if extent is some(bounds) { around_both(bounds, bounds_of(touch)) } else { bounds_of(touch) }
}

spec fn bounds_of(touch: Touch) -> Bounds {
  match touch {
    :landing(place, _, _) | :plunge(place, _) => around(place)
    :line(start, end, _) => around_both(around(start), around(end))
    :arc(arc, _) => arc.bounds()
  }
}

spec fn around(place: Position) -> Bounds {
  Bounds { left: place.x, bottom: place.y, right: place.x, top: place.y }
}

spec fn around_both(a: Bounds, b: Bounds) -> Bounds {
  Bounds {
    left: min(a.left, b.left),
    bottom: min(a.bottom, b.bottom),
    right: max(a.right, b.right),
    top: max(a.top, b.top),
  }
}

// Someone who cuts their stock to the extent never finds that the tool has run off it.
pub spec fn holds_all(extent: Bounds?, touches: [Touch]) -> Bool {
  every touch in touches { extent is some(bounds) and holds(bounds, touch) }
}

spec fn holds(bounds: Bounds, touch: Touch) -> Bool {
  match touch {
    :landing(place, _, _) | :plunge(place, _) => bounds.has(place)
    :line(start, end, _) => bounds.has(start) and bounds.has(end)
    :arc(arc, _) => arc.stays_in(bounds)
  }
}

pub proof fn extent_holds_all(touches: [Touch]) {
  claim holds_all(extent_of(touches), touches)

  if extent_of(touches) is some(extent) {
    prove every i, touch in touches { holds(extent, touch) } by {
      extent_contains(touches, i)
      if touch is :arc(arc, _) { stays_in_more(arc, arc.bounds(), extent) }
    }
  }
}
