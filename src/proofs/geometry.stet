part of geometry

pub proof fn near_point_is_enough(segment: Segment, share: Share, rect: Rect, distance: Int) {
  claim if is_near(segment, share, rect, distance) { segment.comes_within(rect, distance) }
}

// A segment that comes near a rectangle is found by a search around it.
pub proof fn near_segment_meets_bounds(segment: Segment, rect: Rect, distance: Distance) {
  claim if segment.comes_within(rect, distance) { segment.bounds().meets(rect.bounds(distance)) }

  prove every share: Share {
    if is_near(segment, share, rect, distance) { segment.bounds().meets(rect.bounds(distance)) }
  } by {
    across = shortfall(segment.from.x, segment.to.x, share, rect.x, rect.x + rect.width)
    down = shortfall(segment.from.y, segment.to.y, share, rect.y, rect.y + rect.height)
    sides_are_shorter(across, down, distance * share.whole)
  }
}

proof fn sides_are_shorter(a: Int, b: Int, limit: Int) {
  require limit > 0, a * a + b * b < limit * limit
  claim a < limit and b < limit
}

proof fn mix_is_at_least(from: Int, to: Int, share: Share, least: Int) {
  require 0 <= share.part <= share.whole, least <= from, least <= to
  claim from * share.whole + (to - from) * share.part >= least * share.whole
}

// If both ends of a segment are far enough past a rectangle's foremost corner in the direction
// (x, y), then no point between them is near the rectangle.
proof fn gap_keeps_away(
  segment: Segment,
  rect: Rect,
  distance: Int,
  x: Int,
  y: Int,
  corner_x: Int,
  corner_y: Int,
  gap: Int,
) {
  require corner_x == if x > 0 { rect.x + rect.width } else { rect.x }
  require corner_y == if y > 0 { rect.y + rect.height } else { rect.y }
  require gap <= x * (segment.from.x - corner_x) + y * (segment.from.y - corner_y)
  require gap <= x * (segment.to.x - corner_x) + y * (segment.to.y - corner_y)
  claim if gap > 0 and gap * gap >= distance * distance * (x * x + y * y) {
    not segment.comes_within(rect, distance)
  }

  if gap > 0 and gap * gap >= distance * distance * (x * x + y * y) {
    prove every share: Share {
      if 0 <= share.part <= share.whole and share.whole > 0 {
        not is_near(segment, share, rect, distance)
      }
    } by {
      across = shortfall(segment.from.x, segment.to.x, share, rect.x, rect.x + rect.width)
      down = shortfall(segment.from.y, segment.to.y, share, rect.y, rect.y + rect.height)
      start = x * (segment.from.x - corner_x) + y * (segment.from.y - corner_y)
      end = x * (segment.to.x - corner_x) + y * (segment.to.y - corner_y)
      mix_is_at_least(start, end, share, gap)

      // On each axis, the point leads the corner by no more than it's outside the rectangle.
      lead_on_axis(segment.from.x, segment.to.x, share, rect.x, rect.x + rect.width, x, corner_x)
      lead_on_axis(segment.from.y, segment.to.y, share, rect.y, rect.y + rect.height, y, corner_y)
      projection_is_shorter(max(x, -x), max(y, -y), across, down, gap, distance, share.whole)
    }
  }
}

proof fn lead_on_axis(from: Int, to: Int, share: Share, low: Int, high: Int, x: Int, corner: Int) {
  require corner == if x > 0 { high } else { low }
  claim x * ((from - corner) * share.whole + (to - from) * share.part)
    <= max(x, -x) * shortfall(from, to, share, low, high)
}

// The Cauchy-Schwarz inequality: (a, b) is at least as long as its projection on (x, y).
proof fn projection_is_shorter(
  x: Int,
  y: Int,
  a: Int,
  b: Int,
  gap: Int,
  distance: Int,
  scale: Int,
) {
  require gap > 0, scale > 0, gap * scale <= x * a + y * b
  require gap * gap >= distance * distance * (x * x + y * y)
  claim a * a + b * b >= (distance * scale) * (distance * scale)

  dot = x * a + y * b
  cross = x * b - y * a
  norm = x * x + y * y
  product_grows(gap * scale, gap * scale, dot, dot)
  prove cross * cross >= 0
  prove dot * dot + cross * cross == norm * (a * a + b * b)  // Lagrange's identity.
  mul_monotonic(distance * distance * norm, gap * gap, scale * scale)
}

proof fn root_is_unique(root: Int, n: Int) {
  require root >= 0, root * root <= n < (root + 1) * (root + 1)
  claim root == square_root(n)
}

// Whether a point is within half a unit, on each axis, of the one that `cut` picks.
pub spec fn is_rounded_from(point: Point, segment: Segment, cut: Share) -> Bool {
  (from, to) = (segment.from, segment.to)
  0 <= cut.part <= cut.whole
    and -cut.whole <= 2 * ((point.x - from.x) * cut.whole - (to.x - from.x) * cut.part) <= cut.whole
    and -cut.whole <= 2 * ((point.y - from.y) * cut.whole - (to.y - from.y) * cut.part) <= cut.whole
}

// Cutting a segment at a rounded point moves what comes before the cut by less than a unit.
pub proof fn cut_start_is_near(
  segment: Segment,
  point: Point,
  cut: Share,
  share: Share,
  rect: Rect,
  distance: Distance,
) {
  require is_rounded_from(point, segment, cut), is_near(segment, share, rect, distance)
  require share.part * cut.whole < cut.part * share.whole
  claim Segment { ..segment, to: point }.comes_within(rect, distance + 1)

  (from, to) = (segment.from, segment.to)
  moved = Share { part: share.part * cut.whole, whole: share.whole * cut.part }
  cut_on_axis(from.x, to.x, point.x, cut, share, moved, rect.x, rect.x + rect.width)
  cut_on_axis(from.y, to.y, point.y, cut, share, moved, rect.y, rect.y + rect.height)
  half_units_add_less_than_one(
    shortfall(from.x, to.x, share, rect.x, rect.x + rect.width),
    shortfall(from.y, to.y, share, rect.y, rect.y + rect.height),
    shortfall(from.x, point.x, moved, rect.x, rect.x + rect.width),
    shortfall(from.y, point.y, moved, rect.y, rect.y + rect.height),
    distance,
    share.whole,
    cut.part,
  )
  near_point_is_enough(Segment { ..segment, to: point }, moved, rect, distance + 1)
}

// The same goes for what comes after it.
pub proof fn cut_rest_is_near(
  segment: Segment,
  point: Point,
  cut: Share,
  share: Share,
  rect: Rect,
  distance: Distance,
) {
  require is_rounded_from(point, segment, cut), is_near(segment, share, rect, distance)
  require share.part * cut.whole > cut.part * share.whole
  claim Segment { ..segment, from: point }.comes_within(rect, distance + 1)

  backward = Segment { from: segment.to, to: segment.from }
  near_either_way(segment, share, rect, distance)
  cut_start_is_near(backward, point, rest_of(cut), rest_of(share), rect, distance)
  within_either_way(Segment { ..backward, to: point }, rect, distance + 1)
}

spec fn rest_of(share: Share) -> Share { Share { ..share, part: share.whole - share.part } }

proof fn near_either_way(segment: Segment, share: Share, rect: Rect, distance: Int) {
  require is_near(segment, share, rect, distance)
  claim is_near(Segment { from: segment.to, to: segment.from }, rest_of(share), rect, distance)
}

proof fn within_either_way(segment: Segment, rect: Rect, distance: Int) {
  require segment.comes_within(rect, distance)
  claim Segment { from: segment.to, to: segment.from }.comes_within(rect, distance)

  backward = Segment { from: segment.to, to: segment.from }
  prove every share: Share {
    if is_near(segment, share, rect, distance) { backward.comes_within(rect, distance) }
  } by {
    near_either_way(segment, share, rect, distance)
    near_point_is_enough(backward, rest_of(share), rect, distance)
  }
}

proof fn cut_on_axis(
  from: Int,
  to: Int,
  point: Int,
  cut: Share,
  share: Share,
  moved: Share,
  low: Int,
  high: Int,
) {
  require moved == Share { part: share.part * cut.whole, whole: share.whole * cut.part }
  require share.part >= 0, cut.part >= 0, moved.part <= moved.whole
  require -cut.whole <= 2 * ((point - from) * cut.whole - (to - from) * cut.part) <= cut.whole
  claim 2 * shortfall(from, point, moved, low, high)
    <= 2 * shortfall(from, to, share, low, high) * cut.part + moved.whole

  error = 2 * ((point - from) * cut.whole - (to - from) * cut.part)
  mul_monotonic(error, cut.whole, share.part)
  mul_monotonic(-cut.whole, error, share.part)
  exact = from * share.whole + (to - from) * share.part
  outside = shortfall(from, to, share, low, high)
  mul_nonnegative(outside, cut.part)
  mul_monotonic(low * share.whole - exact, outside, cut.part)
  mul_monotonic(exact - high * share.whole, outside, cut.part)
}

proof fn half_units_add_less_than_one(
  a: Int,
  b: Int,
  far_a: Int,
  far_b: Int,
  distance: Int,
  unit: Int,
  scale: Int,
) {
  require unit > 0, scale > 0, distance * unit > 0
  require a * a + b * b < (distance * unit) * (distance * unit)
  require 0 <= 2 * far_a <= (2 * a + unit) * scale, 0 <= 2 * far_b <= (2 * b + unit) * scale
  claim far_a * far_a + far_b * far_b
    < ((distance + 1) * unit * scale) * ((distance + 1) * unit * scale)

  sides_are_shorter(a, b, distance * unit)
  (wide_a, wide_b, limit) = (2 * a + unit, 2 * b + unit, 2 * (distance + 1) * unit)
  mul_monotonic(a + b, 2 * distance * unit, unit)
  prove wide_a * wide_a + wide_b * wide_b < limit * limit
  product_grows(2 * far_a, 2 * far_a, wide_a * scale, wide_a * scale)
  product_grows(2 * far_b, 2 * far_b, wide_b * scale, wide_b * scale)
  mul_monotonic(wide_a * wide_a + wide_b * wide_b + 1, limit * limit, scale * scale)
}
