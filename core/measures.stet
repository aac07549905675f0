// The extent of a program, read from its finished blocks. Only claims use this.

import ./bulge { stays_in_more }
import ./length { Bounds, Position }
import ./touch { Touch }

pub spec fn extent_of(touches: [Touch]) -> Bounds? {
  opaque
  last = touches.last() else return none
  earlier = extent_of(touches[..touches.size - 1]) else return bounds_of(last)
  around_both(earlier, bounds_of(last))
}

spec fn bounds_of(touch: Touch) -> Bounds {
  match touch {
    :landing(place, _) => around(place)
    :line(start, end, _) => around_both(around(start), around(end))
    :arc(arc, _) => arc.bounds()
  }
}

spec fn around(place: Position) -> Bounds {
  Bounds { left: place.x, bottom: place.y, right: place.x, top: place.y }
}

spec fn around_both(a: Bounds, b: Bounds) -> Bounds {
  Bounds {
    left: min(a.left, b.left),
    bottom: min(a.bottom, b.bottom),
    right: max(a.right, b.right),
    top: max(a.top, b.top),
  }
}

// Someone who cuts their stock to the extent never finds that the tool has run off it.
pub spec fn holds_all(extent: Bounds?, touches: [Touch]) -> Bool {
  every touch in touches { extent is some(bounds) and holds(bounds, touch) }
}

spec fn holds(bounds: Bounds, touch: Touch) -> Bool {
  match touch {
    :landing(place, _) => bounds.has(place)
    :line(start, end, _) => bounds.has(start) and bounds.has(end)
    :arc(arc, _) => arc.stays_in(bounds)
  }
}

pub proof fn extent_holds_all(touches: [Touch]) {
  claim holds_all(extent_of(touches), touches)

  if extent_of(touches) is some(extent) {
    prove every i, touch in touches { holds(extent, touch) } by {
      extent_contains(touches, i)
      if touch is :arc(arc, _) { stays_in_more(arc, arc.bounds(), extent) }
    }
  }
}

proof fn extent_contains(touches: [Touch], i: Int) {
  require 0 <= i < touches.size
  claim extent_of(touches) is some(extent) and extent.contains(bounds_of(touches[i]))

  if i < touches.size - 1 { extent_contains(touches[..touches.size - 1], i) }
}
