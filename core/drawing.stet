// What it means for a program to draw the caller's strokes.

part proofs/drawing

import ./arc { end_around }
import ./length { Point }
import ./setup { Setup }
import ./stroke { Segment, Stroke }
import ./touch { Touch, leads, straight }

// Where a stroke has got to. This is the caller's own point, and never a rounded one, or each arc
// would start from the last one's error.
pub data Pen { at: Point, speed: Int }

// Says that the touches are those of each stroke in turn, and that there are no others.
pub spec fn draws_all(setup: Setup, strokes: [Stroke], touches: [Touch]) -> Bool {
  last = strokes.last() else return touches.is_empty()
  any split in 0..=touches.size {
    draws_all(setup, strokes[..strokes.size - 1], touches[..split])
      and draws_stroke(setup, last, last.segments, touches[split..])
  }
}

// The stroke's tool comes down at its start, and stays down for all of the segments.
pub spec fn draws_stroke(
  setup: Setup,
  stroke: Stroke,
  segments: [Segment],
  touches: [Touch],
) -> Bool {
  last = segments.last() else return lands(setup, stroke, touches)
  earlier = segments[..segments.size - 1]
  any split in 0..=touches.size {
    draws_stroke(setup, stroke, earlier, touches[..split])
      and draws_segment(setup, pen_after(stroke, earlier), last, touches[split..])
  }
}

spec fn lands(setup: Setup, stroke: Stroke, touches: [Touch]) -> Bool {
  start = setup.grid.place(stroke.start) else return false
  tool = setup.tools.get(stroke.tool) else return false
  touches == [:landing(start, tool)]
}

pub spec fn pen_after(stroke: Stroke, segments: [Segment]) -> Pen {
  last = segments.last() else return Pen { at: stroke.start, speed: stroke.speed }
  pen_after(stroke, segments[..segments.size - 1]).after(last)
}

pub spec fn Pen.after(self, segment: Segment) -> Pen {
  match segment {
    :line_to(end) | :arc_to(end, _) => Pen { ..self, at: end }
    :arc_around(center, degrees) => Pen { ..self, at: end_around(@at, center, degrees) }
    :change_speed(speed) => Pen { ..self, speed }
  }
}

// Each end is rounded by itself, so no error is carried from one segment to the next.
pub spec fn draws_segment(setup: Setup, pen: Pen, segment: Segment, touches: [Touch]) -> Bool {
  start = setup.grid.place(pen.at) else return false
  end = setup.grid.place(pen.after(segment).at) else return false
  match segment {
    :line_to(_) => touches == straight(start, end, pen.speed)
    :arc_to(_, _) | :arc_around(_, _) => leads(start, end, pen.speed, touches)
    :change_speed(_) => touches.is_empty()
  }
}
