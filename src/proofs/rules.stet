part of rules

proof fn length_grows(line: Line, from: Int, to: Int) {
  require from <= to
  decreases to - from
  claim length_to(line, from) <= length_to(line, to)

  if from < to { length_grows(line, from, to - 1) }
}

// A line has only one midpoint, so the rule can be judged by any that's found.
pub proof fn keeps_from_half(
  rect: Rect,
  label: Label,
  line: Line,
  options: Options,
  midpoint: Midpoint,
) {
  require is_midpoint(line, midpoint), is_in_its_half(rect, label, line, options)
  claim every segment in wrong_half(line, midpoint, label.role) {
    not segment.comes_within(rect, options.gap + 3)
  }

  claim not reaches_past(rect, label.role, line, midpoint)

  prove every other: Midpoint {
    if is_midpoint(line, other) { other == midpoint }
  } by {
    // A later segment would start past halfway.
    if other.segment < midpoint.segment { length_grows(line, other.segment + 1, midpoint.segment) }
    if midpoint.segment < other.segment { length_grows(line, midpoint.segment + 1, other.segment) }

    // These steps keep the proof quick.
    length = segment_of(line, midpoint.segment).true_length()
    from = segment_of(line, midpoint.segment).from
    rounds_one_way(other.point.x - from.x, midpoint.point.x - from.x, length)
    rounds_one_way(other.point.y - from.y, midpoint.point.y - from.y, length)
  }
}

proof fn rounds_one_way(a: Int, b: Int, length: Int) {
  claim if -2 * length < 2 * length * a - 2 * length * b < 2 * length { a == b }
}

spec fn is_before(rect: Rect, role: Role, line: Line, midpoint: Midpoint) -> Bool {
  every point: (Int, Int) {
    if holds(rect, point.0, point.1) { not is_past(point.0, point.1, role, line, midpoint) }
  }
}

// A straight line never doubles back, and a rectangle goes no farther than its corners.
proof fn straight_half_stops(rect: Rect, role: Role, line: Line, midpoint: Midpoint) {
  require line.points.size == 2, is_midpoint(line, midpoint)
  require not reaches_past(rect, role, line, midpoint)
  claim is_before(rect, role, line, midpoint)

  (from, to, length) = (line.points[0], line.points[1], length_of(line))
  prove length == segment_of(line, 0).true_length()
  if length > 0 {
    half_is_between(midpoint.point.x - from.x, to.x - from.x, length)
    half_is_between(midpoint.point.y - from.y, to.y - from.y, length)
  }

  prove stops_at(midpoint, role, line)
  prove every point: (Int, Int) {
    if holds(rect, point.0, point.1) { not is_past(point.0, point.1, role, line, midpoint) }
  } by {
    multiple_is_between(to.x - from.x, rect.x, point.0, rect.x + rect.width)
    multiple_is_between(to.y - from.y, rect.y, point.1, rect.y + rect.height)
  }
}

proof fn half_is_between(half: Int, whole: Int, length: Int) {
  require -length < 2 * length * half - length * whole <= length
  claim 0 <= whole * half <= whole * whole
}

proof fn multiple_is_between(factor: Int, low: Int, x: Int, high: Int) {
  require low <= x <= high
  claim min(factor * low, factor * high) <= factor * x <= max(factor * low, factor * high)
}

proof fn near_point_is_on_its_side(
  rect: Rect,
  label: Label,
  line: Line,
  options: Options,
  at: Int,
  share: Share,
) {
  require is_in_its_half(rect, label, line, options), 0 <= at < line.points.size - 1
  require is_near(segment_of(line, at), share, rect, options.gap + 2)
  claim is_on_side_of(label.role, line, at, share)

  prove every midpoint: Midpoint {
    if is_midpoint(line, midpoint) and not is_on_side_of(label.role, line, at, share) {
      any segment in wrong_half(line, midpoint, label.role) {
        segment.comes_within(rect, options.gap + 3)
      }
    }
  } by {
    (cut, segment) = (midpoint.segment, segment_of(line, at))
    length = segment.true_length()
    mul_monotonic(share.part, share.whole, length)
    mul_nonnegative(share.part, length)
    geometry.near_point_is_enough(segment, share, rect, options.gap + 3)
    if at < cut {
      length_grows(line, at + 1, cut)
      mul_monotonic(2 * (length_to(line, at) + length), length_of(line), share.whole)
      prove label.role == :end
      prove first_half(line, midpoint)[at] == segment
    } else if at > cut {
      length_grows(line, cut + 1, at)
      mul_monotonic(length_of(line), 2 * length_to(line, at), share.whole)
      prove label.role == :start
      prove second_half(line, midpoint)[at - cut] == segment
    } else {
      twice_distance = length_of(line) - 2 * length_to(line, at)
      prove 0 <= twice_distance <= 2 * length
      prove length > 0
      if label.role == :start {
        geometry.cut_rest_is_near(
          segment,
          midpoint.point,
          Share { part: twice_distance, whole: 2 * length },
          share,
          rect,
          options.gap + 2,
        )
        prove second_half(line, midpoint)[0] == Segment { ..segment, from: midpoint.point }
      } else {
        geometry.cut_start_is_near(
          segment,
          midpoint.point,
          Share { part: twice_distance, whole: 2 * length },
          share,
          rect,
          options.gap + 2,
        )
        prove first_half(line, midpoint)[at] == Segment { ..segment, to: midpoint.point }
      }
    }
  }
}

pub proof fn lone_line_has_spot(
  rect: Rect,
  drawing: Diagram,
  options: Options,
  from: Point,
  to: Point,
) {
  require drawing.boxes.is_empty(), drawing.lines.size == 1, drawing.lines[0].points == [from, to]
  require from.y == to.y, from.x != to.x
  require drawing.labels.size == 1, drawing.labels[0].line == 0, drawing.labels[0].role == :middle
  require rect.x == from.x - rect.width / 2, rect.y == from.y + options.gap
  claim is_open_spot(rect, drawing.labels[0], drawing, options)

  (line, segment) = (drawing.lines[0], Segment { from, to })
  prove segment_of(line, 0) == segment and length_of(line) == segment.true_length()
  geometry.near_point_is_enough(segment, Share { part: 0, whole: 1 }, rect, options.gap + 2)
  prove every share: Share { not is_near(segment, share, rect, options.gap) } by {
    prove geometry.shortfall(from.y, to.y, share, rect.y, rect.y + rect.height)
      >= options.gap * share.whole
  }

  midpoint = Midpoint {
    segment: 0,
    point: Point { x: (from.x + to.x + 1).floor_div(2), y: from.y },
  }

  prove is_midpoint(line, midpoint)
}

pub proof fn near_in_reverse(line: Line, back: Line, rect: Rect, distance: Int) {
  spec size = line.points.size

  require back.points.size == size,
    every at, point in line.points { back.points[size - 1 - at] == point }

  claim if comes_within(line, rect, distance) { comes_within(back, rect, distance) }

  prove every at in 0..size - 1 {
    if segment_of(line, at).comes_within(rect, distance) {
      segment_of(back, size - 2 - at).comes_within(rect, distance)
    }
  } by {
    geometry.within_either_way(segment_of(line, at), rect, distance)
  }
}

pub proof fn trunk_is_true_of(
  at: Size,
  rect: Rect,
  twin: Size,
  set: TwinSet,
  diagram: Diagram,
  options: Options,
) {
  require at < diagram.lines.size, twin < diagram.labels.size, set.is_sound(diagram), set.has(twin)
  require is_allowed_on_trunk(rect, set, diagram, options)
  claim is_true_of(at, rect, diagram.labels[twin], diagram, options)

  if has_twin_on(at, set, diagram) {
    (line, far, parts) =
      (diagram.lines[at], options.gap + 2 + options.clearance, [set.fork.trunk] + set.fork.branches)
    prove set.fork.carries_by(line, rect, options.gap)
      and set.fork.carries_by(line, rect, options.gap + 2)

    // The branches are far off, so the line is as near as the trunk is.
    prove parts[0] == set.fork.trunk

    prove every segment: Segment {
      if segment.comes_within(rect, options.gap) { segment.comes_within(rect, far) }
    }
  }
}
