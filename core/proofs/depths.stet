part of depths

proof fn path_is_level(setup: Setup, stroke: Stroke, segments: [Segment], path: [Touch]) {
  require draws_path(setup, stroke, segments, path)
  claim is_level(path)

  last = segments.last() else return
  earlier = segments[..segments.size - 1]
  prove every i in 0..=path.size {
    if draws_path(setup, stroke, earlier, path[..i])
        and draws_segment(setup, cursor_after(stroke, earlier), last, path[i..]) {
      is_level(path)
    }
  } by {
    path_is_level(setup, stroke, earlier, path[..i])
  }
}

proof fn level_adds_nothing(earlier: [Touch], path: [Touch], limit: Int) {
  require is_level(path)
  claim depth_after(earlier + path) == depth_after(earlier)
  claim bites_at_most(limit, earlier + path) == bites_at_most(limit, earlier)

  if path.size > 0 { level_adds_nothing(earlier, path[..path.size - 1], limit) }
}

proof fn after_passes(cut: Cut, path: [Touch], count: Int) {
  require is_level(path), cut.depth >= 0, cut.joint is none, count >= 1
  claim depth_after(cut.passes(path, count - 1) + cut.descent(path, count)) == cut.depth_of(count)
  claim depth_after(cut.passes(path, count)) == cut.depth_of(count)
  claim goes_no_deeper(cut.depth, cut.passes(path, count))
  claim if cut.tool.step_down is some(step) { bites_at_most(step, cut.passes(path, count)) }

  if count > 1 { after_passes(cut, path, count - 1) }
  level_adds_nothing(
    cut.passes(path, count - 1) + cut.descent(path, count),
    path,
    cut.tool.step_down else 0,
  )
}

proof fn last_pass(setup: Setup, stroke: Stroke, cut: Cut, path: [Touch]) {
  require wanted_cut(setup, stroke, none) == cut, is_level(path)
  require draws_path(setup, stroke, stroke.segments, path)
  claim goes_no_deeper(cut.depth, cut.passes(path, cut.pass_count()))
  claim ends_with_path(setup, stroke, cut.depth, cut.passes(path, cut.pass_count()))

  count = cut.pass_count()
  after_passes(cut, path, count)
  earlier = cut.passes(path, count - 1) + cut.descent(path, count)
  prove (earlier + path)[..earlier.size] == earlier and (earlier + path)[earlier.size..] == path
}

proof fn lifted_passes(setup: Setup, stroke: Stroke, cut: Cut, path: [Touch], count: Int) {
  require wanted_cut(setup, stroke, cut.joint) == cut, is_level(path), count >= 1
  claim as_if_lifted(setup, stroke, cut.joint, cut.passes(path, count))
    == Cut { ..cut, joint: none }.passes(path, count)

  if count > 1 { lifted_passes(setup, stroke, cut, path, count - 1) }
}

proof fn after_stroke(
  setup: Setup,
  stroke: Stroke,
  joint: Int?,
  earlier: [Touch],
  touches: [Touch],
) {
  require draws_stroke(setup, stroke, joint, touches),
    joint is none or joint == depth_after(earlier)
  claim wanted_depth(setup, stroke) == depth_after(earlier + touches)

  cut = wanted_cut(setup, stroke, joint) else return
  prove every split in 0..=touches.size {
    if draws_path(setup, stroke, stroke.segments, touches[split..])
        and touches == cut.passes(touches[split..], cut.pass_count()) {
      depth_after(earlier + touches) == cut.depth
    }
  } by {
    path_is_level(setup, stroke, stroke.segments, touches[split..])
    carried_on(earlier, cut, touches[split..], cut.pass_count())
  }
}

proof fn carried_on(earlier: [Touch], cut: Cut, path: [Touch], count: Int) {
  require is_level(path), count >= 1, cut.joint is none or cut.joint == depth_after(earlier)
  claim depth_after(earlier + cut.passes(path, count)) == cut.depth_of(count)

  if count > 1 { carried_on(earlier, cut, path, count - 1) }
  level_adds_nothing(earlier + cut.passes(path, count - 1) + cut.descent(path, count), path, 0)
}
