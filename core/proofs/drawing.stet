// These name the split that `draws_path` and `draws_arcs` ask for.

part of drawing

pub proof fn one_more_segment(
  setup: Setup,
  stroke: Stroke,
  done: Int,
  earlier: [Touch],
  added: [Touch],
) {
  require 0 <= done < stroke.segments.size
  require draws_path(setup, stroke, stroke.segments[..done], earlier)
  require draws_segment(
    setup,
    pen_after(stroke, stroke.segments[..done]),
    stroke.segments[done],
    added,
  )
  claim draws_path(setup, stroke, stroke.segments[..done + 1], earlier + added)

  prove (earlier + added)[..earlier.size] == earlier and (earlier + added)[earlier.size..] == added
}

pub proof fn one_more_arc(
  setup: Setup,
  arcs: [Arc],
  speed: Int,
  done: Int,
  earlier: [Touch],
  added: [Touch],
) {
  require 0 <= done < arcs.size
  require draws_arcs(setup, arcs[..done], speed, earlier),
    draws_arc(setup, arcs[done], speed, added)
  claim draws_arcs(setup, arcs[..done + 1], speed, earlier + added)

  prove (earlier + added)[..earlier.size] == earlier and (earlier + added)[earlier.size..] == added
}
