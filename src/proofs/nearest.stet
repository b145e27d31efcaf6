// Finds the point of a segment that's near a rectangle, when `keeps_away` says that there is one.
part of geometry

proof fn four_directions_are_enough(segment: Segment, rect: Rect, distance: Distance) {
  spec across = Direction { x: segment.to.y - segment.from.y, y: segment.from.x - segment.to.x }

  claim distance == 0
    or is_beyond(segment, rect, distance, direction_to(rect, segment.from))
    or is_beyond(segment, rect, distance, direction_to(rect, segment.to))
    or is_beyond(segment, rect, distance, across)
    or is_beyond(segment, rect, distance, Direction { x: -across.x, y: -across.y })
    or segment.comes_within(rect, distance)

  if distance > 0 and not segment.comes_within(rect, distance) {
    x = axis_of(segment.from.x, segment.to.x, rect.x, rect.x + rect.width)
    y = axis_of(segment.from.y, segment.to.y, rect.y, rect.y + rect.height)
    (from, to) = (segment.from, segment.to)
    (early, late) = (direction_to(rect, from), direction_to(rect, to))
    axis_keeps_slope(from.x, to.x, rect.x, rect.x + rect.width, from.x, 0, early.x)
    axis_keeps_slope(from.y, to.y, rect.y, rect.y + rect.height, from.y, 0, early.y)
    axis_keeps_slope(from.x, to.x, rect.x, rect.x + rect.width, to.x, x.step, late.x)
    axis_keeps_slope(from.y, to.y, rect.y, rect.y + rect.height, to.y, y.step, late.y)
    end_is_beyond(segment, rect, distance, from, to)
    end_is_beyond(segment, rect, distance, to, from)
    side_is_beyond(segment, rect, distance, x, y)
    if closes_in(x, y)
        and draws_off(x, y)
        and not passes_wide(x, y, distance)
        and not passes_wide(y, x, distance) {
      share = nearest_share(x, y)
      nearest_share_is_near(x, y, distance)
      axis_keeps_shortfall(segment.from.x, segment.to.x, rect.x, rect.x + rect.width, share)
      axis_keeps_shortfall(segment.from.y, segment.to.y, rect.y, rect.y + rect.height, share)
    }
  }
}

// One axis, moved and mirrored so that the segment runs forward from 0 to `step`. The rectangle
// covers low..high.
spec data Axis { step: Int, low: Int, high: Int }

spec fn axis_of(from: Int, to: Int, low: Int, high: Int) -> Axis {
  if from <= to {
    Axis { step: to - from, low: low - from, high: high - from }
  } else {
    Axis { step: from - to, low: from - high, high: from - low }
  }
}

spec fn are_axes_of(x: Axis, y: Axis, segment: Segment, rect: Rect) -> Bool {
  x == axis_of(segment.from.x, segment.to.x, rect.x, rect.x + rect.width)
    and y == axis_of(segment.from.y, segment.to.y, rect.y, rect.y + rect.height)
}

spec fn Axis.offset(self, at: Int) -> Int { at - max(@low, min(at, @high)) }

spec fn Axis.outside(self, share: Share) -> Int { shortfall(0, @step, share, @low, @high) }

// The segment is getting nearer to the rectangle at its start, and farther at its end.
spec fn closes_in(x: Axis, y: Axis) -> Bool { x.offset(0) * x.step + y.offset(0) * y.step < 0 }

spec fn draws_off(x: Axis, y: Axis) -> Bool {
  x.offset(x.step) * x.step + y.offset(y.step) * y.step > 0
}

// How far the segment's line passes outside the corner (x.high, y.low), times the segment's length.
spec fn miss(x: Axis, y: Axis) -> Int { x.step * y.low - y.step * x.high }

spec fn passes_wide(x: Axis, y: Axis, distance: Int) -> Bool {
  miss(x, y) > 0
    and miss(x, y) * miss(x, y) >= distance * distance * (x.step * x.step + y.step * y.step)
}

// Where the segment passes the nearest corner, or else where it enters the rectangle.
spec fn nearest_share(x: Axis, y: Axis) -> Share {
  if miss(x, y) > 0 {
    past_corner(x, y)
  } else if miss(y, x) > 0 {
    past_corner(y, x)
  } else if enters_by(x, y) {
    Share { part: x.low, whole: x.step }
  } else {
    Share { part: y.low, whole: y.step }
  }
}

spec fn past_corner(x: Axis, y: Axis) -> Share {
  Share { part: x.high * x.step + y.low * y.step, whole: x.step * x.step + y.step * y.step }
}

spec fn enters_by(x: Axis, y: Axis) -> Bool {
  x.step > 0 and (y.step == 0 or x.low * y.step >= y.low * x.step)
}

spec fn is_near_on(x: Axis, y: Axis, share: Share, distance: Int) -> Bool {
  limit = distance * share.whole
  0 <= share.part <= share.whole
    and limit > 0
    and x.outside(share) * x.outside(share) + y.outside(share) * y.outside(share) < limit * limit
}

spec fn turns_between_ends(x: Axis, y: Axis) -> Bool {
  x.step >= 0
    and y.step >= 0
    and x.low <= x.high
    and y.low <= y.high
    and closes_in(x, y)
    and draws_off(x, y)
}

proof fn nearest_share_is_near(x: Axis, y: Axis, distance: Int) {
  require turns_between_ends(x, y), distance > 0
  require not passes_wide(x, y, distance), not passes_wide(y, x, distance)
  claim is_near_on(x, y, nearest_share(x, y), distance)

  if miss(x, y) > 0 {
    corner_is_near(x, y, distance)
  } else if miss(y, x) > 0 {
    corner_is_near(y, x, distance)
  } else if enters_by(x, y) {
    entry_is_near(x, y, distance)
  } else {
    entry_is_near(y, x, distance)
  }
}

proof fn corner_is_near(x: Axis, y: Axis, distance: Int) {
  require turns_between_ends(x, y), distance > 0, miss(x, y) > 0, not passes_wide(x, y, distance)
  claim is_near_on(x, y, past_corner(x, y), distance)

  (share, wide) = (past_corner(x, y), miss(x, y))
  prove share.part >= 0
  prove share.part <= share.whole
  prove x.step * share.part - x.high * share.whole == y.step * wide
  prove y.low * share.whole - y.step * share.part == x.step * wide
  mul_monotonic(wide * wide + 1, distance * distance * share.whole, share.whole)
}

proof fn entry_is_near(x: Axis, y: Axis, distance: Int) {
  require turns_between_ends(x, y), distance > 0, miss(x, y) <= 0, miss(y, x) <= 0, enters_by(x, y)
  claim is_near_on(x, y, Share { part: x.low, whole: x.step }, distance)
}

proof fn axis_keeps_shortfall(from: Int, to: Int, low: Int, high: Int, share: Share) {
  claim axis_of(from, to, low, high).outside(share) == shortfall(from, to, share, low, high)
}

proof fn axis_keeps_slope(from: Int, to: Int, low: Int, high: Int, end: Int, at: Int, way: Int) {
  spec axis = axis_of(from, to, low, high)

  require low <= high, way == end - max(low, min(end, high))
  require (end == from and at == 0) or (end == to and at == axis.step)

  claim way * (to - from) == axis.offset(at) * axis.step
}

// If the segment leads away from the rectangle at one end, that end is its nearest point.
proof fn end_is_beyond(segment: Segment, rect: Rect, distance: Distance, end: Point, other: Point) {
  spec way = direction_to(rect, end)

  require segment == Segment { from: end, to: other } or segment == Segment { from: other, to: end }
  require not segment.comes_within(rect, distance), distance > 0

  claim if way.x * (other.x - end.x) + way.y * (other.y - end.y) >= 0 {
    is_beyond(segment, rect, distance, way)
  }

  squared = way.x * way.x + way.y * way.y
  share = Share { part: Int(end != segment.from), whole: 1 }
  across = shortfall(segment.from.x, segment.to.x, share, rect.x, rect.x + rect.width)
  down = shortfall(segment.from.y, segment.to.y, share, rect.y, rect.y + rect.height)
  prove across == way.x or across == -way.x
  prove down == way.y or down == -way.y
  prove lead(rect, way, end) == squared
  prove lead(rect, way, other) == squared + way.x * (other.x - end.x) + way.y * (other.y - end.y)
  mul_monotonic(distance * distance, squared, squared)
  lead_is_beyond(segment, rect, distance, way, squared)
}

proof fn side_is_beyond(segment: Segment, rect: Rect, distance: Distance, x: Axis, y: Axis) {
  spec across = Direction { x: segment.to.y - segment.from.y, y: segment.from.x - segment.to.x }
  spec back = Direction { x: -across.x, y: -across.y }

  require are_axes_of(x, y, segment, rect)

  claim if passes_wide(x, y, distance) or passes_wide(y, x, distance) {
    is_beyond(segment, rect, distance, across) or is_beyond(segment, rect, distance, back)
  }

  (one, other) = (lead(rect, across, segment.from), lead(rect, back, segment.from))
  prove x.step * x.step + y.step * y.step == across.x * across.x + across.y * across.y
  if (segment.from.x <= segment.to.x) == (segment.from.y <= segment.to.y) {
    prove one == miss(x, y) and other == miss(y, x)
  } else {
    prove one == miss(y, x) and other == miss(x, y)
  }

  lead_is_beyond(segment, rect, distance, across, one)
  lead_is_beyond(segment, rect, distance, back, other)
}

// How far a point is past the rectangle, multiplied by the direction's length.
spec fn lead(rect: Rect, way: Direction, point: Point) -> Int {
  way.x * (point.x - if way.x > 0 { rect.x + rect.width } else { rect.x })
    + way.y * (point.y - if way.y > 0 { rect.y + rect.height } else { rect.y })
}

proof fn lead_is_beyond(
  segment: Segment,
  rect: Rect,
  distance: Distance,
  way: Direction,
  gap: Int,
) {
  claim if gap == min(lead(rect, way, segment.from), lead(rect, way, segment.to))
      and gap > 0
      and gap * gap >= distance * distance * (way.x * way.x + way.y * way.y) {
    is_beyond(segment, rect, distance, way)
  }
}
