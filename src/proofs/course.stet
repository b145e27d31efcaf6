part of course

// No side spot that the rules allow is left off the courses.
pub proof fn every_spot_is_reached(
  courses: [Course],
  route: Route,
  rect: Rect,
  label: Label,
  diagram: Diagram,
  options: Options,
) {
  require 0 <= label.line < diagram.lines.size, route.follows(diagram.lines[label.line])
  require covers_part(courses, route, label.role, rect.shape(), options.gap)
  require rules.is_side_spot(rect, diagram.lines[label.line], options.gap)
  require rules.is_allowed(rect, label, diagram, options)
  claim have_step_at(courses, rect)

  (line, gap, cut) = (diagram.lines[label.line], options.gap, route.midpoint.segment)
  rules.keeps_from_half(rect, label, line, options, route.midpoint)
  prove every at, segment in route.segments {
    if not (part_start(route, label.role) <= at < part_end(route, label.role)) {
      not segment.comes_within(rect, gap + 3)
    }
  } by {
    if label.role == :start {
      prove rules.second_half(line, route.midpoint)[at - cut] == segment
    } else {
      prove rules.first_half(line, route.midpoint)[at] == segment
    }
  }

  outline = route.outline
  prove every at, segment in route.segments {
    if rules.lies_along(rect, segment, gap) { have_step_at(courses, rect) }
  } by {
    along_is_near(rect, segment, gap)
    prove has_segment(outline.corners, outline.legs_to, line, at)
    prove covers_leg(courses, outline, outline.legs_to[at + 1] - 1, rect.shape(), gap)
  }

  prove every at, segment in route.segments {
    if rules.is_bend(line, at) and rules.lies_across(rect, segment.from, gap) {
      have_step_at(courses, rect)
    }
  } by {
    across_is_near(rect, route.segments[at - 1], gap)
    across_is_near(rect, segment, gap)
    prove has_bend(outline.corners, outline.legs_to, line, at)
    bend = outline.legs_to[at]
    leg_is_on_line(outline, line, bend - 1, rect, gap)
    leg_is_on_line(outline, line, bend, rect, gap)
    prove route.legs_for(label.role).0 < bend < route.legs_for(label.role).1
    bend_is_reached(courses, outline, bend, rect, gap)
  }
}

// A rectangle that's between two steps of a course is between the label's places at them.
pub proof fn slides_straight(course: Course, a: Rect, rect: Rect, b: Rect) {
  spec (early, step, late) = (course.step_of(a), course.step_of(rect), course.step_of(b))

  require course.is_at(early, a), course.is_at(step, rect), course.is_at(late, b)
  require min(early, late) <= step <= max(early, late)

  claim rect.is_between(a, b)
}

pub spec fn covers_part(
  courses: [Course],
  route: Route,
  role: Role,
  shape: Shape,
  gap: Int,
) -> Bool {
  if route.midpoint.segment + 1 >= route.outline.legs_to.size { return false }
  (from, to) = route.legs_for(role)
  (every at in from..to { covers_leg(courses, route.outline, at, shape, gap) })
    and every at in from + 1..to { covers_tip(courses, route.outline, at, shape, gap) }
}

spec fn part_start(route: Route, role: Role) -> Int {
  if role == :end { route.midpoint.segment } else { 0 }
}

spec fn part_end(route: Route, role: Role) -> Int {
  if role == :start { route.midpoint.segment + 1 } else { route.segments.size }
}

spec fn extends(courses: [Course], before: [Course]) -> Bool {
  every rect: Rect {
    if have_step_at(before, rect) { have_step_at(courses, rect) }
  }
}

spec fn covers_leg(courses: [Course], outline: Outline, at: Int, shape: Shape, gap: Int) -> Bool {
  every rect: Rect {
    if rect.shape() == shape and is_by_leg(rect, outline, at, gap) { have_step_at(courses, rect) }
  }
}

// Beside a level or upright leg, or beside a bend at one of its ends.
spec fn is_by_leg(rect: Rect, outline: Outline, at: Int, gap: Int) -> Bool {
  if not (0 <= at < outline.corners.size - 1) { return false }
  leg = outline.leg(at)
  rules.lies_along(rect, leg, gap) or any outward in ways {
    leg.from != leg.to
      and rise(outward, leg.from, leg.to) == 0
      and ((outline.is_bend(at) and faces(rect, leg.from, outward, gap))
        or (outline.is_bend(at + 1) and faces(rect, leg.to, outward, gap)))
  }
}

spec fn covers_tip(courses: [Course], outline: Outline, at: Int, shape: Shape, gap: Int) -> Bool {
  every outward in ways { covers_tip_from(courses, outline, at, outward, shape, gap) }
}

spec fn covers_tip_from(
  courses: [Course],
  outline: Outline,
  at: Int,
  outward: Way,
  shape: Shape,
  gap: Int,
) -> Bool {
  every rect: Rect {
    if rect.shape() == shape and is_by_tip(rect, outline, at, outward, gap) {
      have_step_at(courses, rect)
    }
  }
}

spec fn is_by_tip(rect: Rect, outline: Outline, at: Int, outward: Way, gap: Int) -> Bool {
  if not (0 < at < outline.corners.size - 1) { return false }
  (before, tip, after) = (outline.corners[at - 1], outline.corners[at], outline.corners[at + 1])
  faces(rect, tip, outward, gap)
    and rise(outward, tip, before) < 0
    and rise(outward, tip, after) < 0
}

spec fn rise(way: Way, from: Point, to: Point) -> Int {
  match (way.x, way.y) {
    (1, _) => to.x - from.x
    (-1, _) => from.x - to.x
    (_, 1) => to.y - from.y
    else => from.y - to.y
  }
}

spec fn faces(rect: Rect, point: Point, outward: Way, gap: Int) -> Bool {
  is_out_from(rect, point, outward, gap)
    and if outward.x == 0 {
      rect.x <= point.x <= rect.x + rect.width
    } else {
      rect.y <= point.y <= rect.y + rect.height
    }
}

proof fn bend_is_reached(courses: [Course], outline: Outline, at: Size, rect: Rect, gap: Length) {
  require outline.is_bend(at), gap >= 1
  require outline.corners[at - 1] != outline.corners[at],
    outline.corners[at] != outline.corners[at + 1]
  require rules.lies_across(rect, outline.corners[at], gap)
  require not outline.leg(at - 1).comes_within(rect, gap)
  require not outline.leg(at).comes_within(rect, gap)
  require covers_leg(courses, outline, at - 1, rect.shape(), gap)
  require covers_leg(courses, outline, at, rect.shape(), gap)
  require covers_tip(courses, outline, at, rect.shape(), gap)
  claim have_step_at(courses, rect)

  (arriving, leaving) = (outline.leg(at - 1), outline.leg(at))
  tip = leaving.from
  prove every outward in ways {
    if faces(rect, tip, outward, gap) { have_step_at(courses, rect) }
  } by {
    // An arm that rises toward the label would be too near it.
    if rise(outward, tip, leaving.to) > 0 { rising_arm_is_near(rect, leaving, outward, gap) }
    if rise(outward, tip, arriving.from) > 0 {
      rising_arm_is_near(rect, Segment { from: tip, to: arriving.from }, outward, gap)
      geometry.within_either_way(Segment { from: tip, to: arriving.from }, rect, gap)
    }

    // So both arms fall away, or else one of them runs along the label's side.
    prove is_by_tip(rect, outline, at, outward, gap)
      or is_by_leg(rect, outline, at, gap)
      or is_by_leg(rect, outline, at - 1, gap)
  }
}

// Just past the tip, an arm has come nearer by more than it has gone aside.
proof fn rising_arm_is_near(rect: Rect, arm: Segment, outward: Way, gap: Length) {
  require faces(rect, arm.from, outward, gap), rise(outward, arm.from, arm.to) > 0, gap >= 1
  claim arm.comes_within(rect, gap)

  (across, down) = (arm.to.x - arm.from.x, arm.to.y - arm.from.y)
  share = Share { part: 1, whole: across * across + down * down }
  wide = geometry.shortfall(arm.from.x, arm.to.x, share, rect.x, rect.x + rect.width)
  high = geometry.shortfall(arm.from.y, arm.to.y, share, rect.y, rect.y + rect.height)
  prove share.whole >= 1
  if outward.x == 0 {
    step_toward(arm.from.y, arm.to.y, share, rect.y, rect.y + rect.height, gap)
    small_step_is_nearer(max(across, -across), max(down, -down), share.whole, wide, high, gap)
  } else {
    step_toward(arm.from.x, arm.to.x, share, rect.x, rect.x + rect.width, gap)
    small_step_is_nearer(max(down, -down), max(across, -across), share.whole, high, wide, gap)
  }
}

proof fn step_toward(from: Int, to: Int, share: Share, low: Int, high: Int, gap: Int) {
  spec length = max(to - from, from - to)

  require share.part == 1, low <= high, gap >= 1, 1 <= length <= share.whole
  require (to > from and low == from + gap) or (to < from and high == from - gap)

  claim geometry.shortfall(from, to, share, low, high) <= max(0, gap * share.whole - length)
}

proof fn small_step_is_nearer(aside: Int, up: Int, whole: Int, a: Int, b: Int, gap: Int) {
  require whole == aside * aside + up * up, up >= 1, gap >= 1
  require 0 <= a <= aside, 0 <= b <= max(0, gap * whole - up)
  claim a * a + b * b < (gap * whole) * (gap * whole) and gap * whole > 0 and whole >= 1

  product_grows(b, b, gap * whole - up, gap * whole - up)
}

proof fn along_is_near(rect: Rect, segment: Segment, gap: Length) {
  require rules.lies_along(rect, segment, gap)
  claim segment.comes_within(rect, gap + 3)

  (from, to) = (segment.from, segment.to)
  (part, whole) = if from.y == to.y {
    (rect.x + rect.width / 2 - from.x, to.x - from.x)
  } else {
    (rect.y + rect.height / 2 - from.y, to.y - from.y)
  }

  share = if whole > 0 { Share { part, whole } } else { Share { part: -part, whole: -whole } }
  wide = geometry.shortfall(from.x, to.x, share, rect.x, rect.x + rect.width)
  high = geometry.shortfall(from.y, to.y, share, rect.y, rect.y + rect.height)
  prove (wide == 0 and high == gap * share.whole) or (high == 0 and wide == gap * share.whole)
}

proof fn across_is_near(rect: Rect, segment: Segment, gap: Length) {
  require rules.lies_across(rect, segment.from, gap) or rules.lies_across(rect, segment.to, gap)
  claim segment.comes_within(rect, gap + 3)

  share = Share { part: Int(rules.lies_across(rect, segment.to, gap)), whole: 1 }
  geometry.near_point_is_enough(segment, share, rect, gap + 3)
}
