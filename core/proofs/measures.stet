part of measures

pub proof fn one_more_touch(earlier: [Touch], touch: Touch) {
  claim extent_of(earlier + [touch]) == widened(extent_of(earlier), touch)
  claim deepest(earlier + [touch]) == deepened(deepest(earlier), touch)
  claim identical(drawn_length(earlier + [touch]), plus_touch(drawn_length(earlier), touch))
}

proof fn extent_contains(touches: [Touch], i: Int) {
  require 0 <= i < touches.size
  claim extent_of(touches) is some(extent) and extent.contains(bounds_of(touches[i]))

  if i < touches.size - 1 { extent_contains(touches[..touches.size - 1], i) }
}
