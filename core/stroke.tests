fn message(problem: Problem) -> Text { "{StrokeError { index: 3, problem }}" }

test message {
  :outside_area(Point(1.5, -2.0)) => "stroke 3: (1.5, -2) isn't in the work area"
  :bad_angle(400.0)               => "stroke 3: this arc can't turn through 400 degrees"
  :bad_speed(0)                   => "stroke 3: the speed 0 isn't from 1 to the machine's max_speed"
  :unknown_tool(7)                => "stroke 3: the machine has no tool 7"
  :negative_radius(-0.5)          => "stroke 3: a radius can't be negative, and this one is -0.5"
  :bad_depth(3.5)                 => "stroke 3: the depth 3.5 isn't from 0 to max_depth, or the machine has no work"
  :negative_extra_passes(-1)      => "stroke 3: extra_passes can't be negative, and this is -1"
  :too_many_passes(1001)          => "stroke 3: it needs 1001 passes, and the limit is 1000"
}
