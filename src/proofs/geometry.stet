part of geometry

pub proof fn near_point_is_enough(segment: Segment, share: Share, rect: Rect, distance: Int) {
  claim if is_near(segment, share, rect, distance) { segment.comes_within(rect, distance) }
}

// A segment that comes near a rectangle has a piece that's found by a search around it.
pub proof fn near_segment_meets_piece(
  segment: Segment,
  count: Distance,
  rect: Rect,
  distance: Distance,
) {
  require count > 0, segment.comes_within(rect, distance)
  claim any piece in 0..count {
    segment.piece_bounds(piece, count).meets(rect.bounds(distance))
  }

  prove every share: Share {
    if is_near(segment, share, rect, distance) {
      any piece in 0..count {
        segment.piece_bounds(piece, count).meets(rect.bounds(distance))
      }
    }
  } by {
    across = shortfall(segment.from.x, segment.to.x, share, rect.x, rect.x + rect.width)
    down = shortfall(segment.from.y, segment.to.y, share, rect.y, rect.y + rect.height)
    sides_are_shorter(across, down, distance * share.whole)
    piece = piece_of(share, count)
    span_is_near(
      segment.from.x,
      segment.to.x,
      share,
      piece,
      count,
      rect.x,
      rect.x + rect.width,
      distance,
    )
    span_is_near(
      segment.from.y,
      segment.to.y,
      share,
      piece,
      count,
      rect.y,
      rect.y + rect.height,
      distance,
    )
  }
}

spec fn piece_of(share: Share, count: Int) -> Int {
  claim if 0 <= share.part <= share.whole and share.whole > 0 and count > 0 {
    0 <= result < count and result * share.whole <= share.part * count <= (result + 1) * share.whole
  }

  if share.part >= share.whole or share.whole <= 0 {
    count - 1
  } else {
    share.part * count / share.whole
  }
}

proof fn span_is_near(
  from: Coordinate,
  to: Coordinate,
  share: Share,
  piece: Distance,
  count: Distance,
  low: Int,
  high: Int,
  distance: Int,
) {
  require piece < count, share.whole > 0
  require piece * share.whole <= share.part * count <= (piece + 1) * share.whole
  require shortfall(from, to, share, low, high) < distance * share.whole
  claim piece_span(from, to, piece, count).0 <= high + distance
  claim piece_span(from, to, piece, count).1 >= low - distance

  (least, most) = piece_span(from, to, piece, count)
  point_is_in_span(to - from, share, piece, count, least - from, most - from)
}

proof fn point_is_in_span(
  length: Int,
  share: Share,
  piece: Int,
  count: Int,
  least: Int,
  most: Int,
) {
  require count > 0, share.whole > 0
  require piece * share.whole <= share.part * count <= (piece + 1) * share.whole
  require least * count <= min(length * piece, length * (piece + 1))
  require max(length * piece, length * (piece + 1)) <= most * count
  claim least * share.whole <= length * share.part <= most * share.whole
}

proof fn sides_are_shorter(a: Int, b: Int, limit: Int) {
  require limit > 0, a * a + b * b < limit * limit
  claim a < limit and b < limit
}

// If both ends of a segment are far enough past a rectangle's foremost corner in the direction
// (x, y), then no point between them is near the rectangle.
proof fn gap_keeps_away(
  segment: Segment,
  rect: Rect,
  distance: Int,
  x: Int,
  y: Int,
  corner_x: Int,
  corner_y: Int,
  gap: Int,
) {
  require corner_x == if x > 0 { rect.x + rect.width } else { rect.x }
  require corner_y == if y > 0 { rect.y + rect.height } else { rect.y }
  require gap <= x * (segment.from.x - corner_x) + y * (segment.from.y - corner_y)
  require gap <= x * (segment.to.x - corner_x) + y * (segment.to.y - corner_y)
  claim if gap > 0 and gap * gap >= distance * distance * (x * x + y * y) {
    not segment.comes_within(rect, distance)
  }

  if gap > 0 and gap * gap >= distance * distance * (x * x + y * y) {
    prove every share: Share {
      if 0 <= share.part <= share.whole and share.whole > 0 {
        not is_near(segment, share, rect, distance)
      }
    } by {
      across = shortfall(segment.from.x, segment.to.x, share, rect.x, rect.x + rect.width)
      down = shortfall(segment.from.y, segment.to.y, share, rect.y, rect.y + rect.height)

      // On each axis, the point leads the corner by no more than it's outside the rectangle.
      lead_on_axis(segment.from.x, segment.to.x, share, rect.x, rect.x + rect.width, x, corner_x)
      lead_on_axis(segment.from.y, segment.to.y, share, rect.y, rect.y + rect.height, y, corner_y)
      projection_is_shorter(max(x, -x), max(y, -y), across, down, gap, distance, share.whole)
    }
  }
}

proof fn lead_on_axis(from: Int, to: Int, share: Share, low: Int, high: Int, x: Int, corner: Int) {
  require corner == if x > 0 { high } else { low }
  claim x * ((from - corner) * share.whole + (to - from) * share.part)
    <= max(x, -x) * shortfall(from, to, share, low, high)
}

// The Cauchy-Schwarz inequality: (a, b) is at least as long as its projection on (x, y).
proof fn projection_is_shorter(
  x: Int,
  y: Int,
  a: Int,
  b: Int,
  gap: Int,
  distance: Int,
  scale: Int,
) {
  require gap > 0, scale > 0, gap * scale <= x * a + y * b
  require gap * gap >= distance * distance * (x * x + y * y)
  claim a * a + b * b >= (distance * scale) * (distance * scale)

  dot = x * a + y * b
  cross = x * b - y * a
  norm = x * x + y * y
  product_grows(gap * scale, gap * scale, dot, dot)
  prove cross * cross >= 0
  prove dot * dot + cross * cross == norm * (a * a + b * b)  // Lagrange's identity.
  mul_monotonic(distance * distance * norm, gap * gap, scale * scale)
}

proof fn root_is_unique(root: Int, n: Int) {
  require root >= 0, root * root <= n < (root + 1) * (root + 1)
  claim root == square_root(n)
}

// Whether a point is within half a unit, on each axis, of the one that `cut` picks.
pub spec fn is_rounded_from(point: Point, segment: Segment, cut: Share) -> Bool {
  (from, to) = (segment.from, segment.to)
  0 <= cut.part <= cut.whole
    and -cut.whole <= 2 * ((point.x - from.x) * cut.whole - (to.x - from.x) * cut.part) <= cut.whole
    and -cut.whole <= 2 * ((point.y - from.y) * cut.whole - (to.y - from.y) * cut.part) <= cut.whole
}

// Cutting a segment at a rounded point moves what comes before the cut by less than a unit.
pub proof fn cut_start_is_near(
  segment: Segment,
  point: Point,
  cut: Share,
  share: Share,
  rect: Rect,
  distance: Distance,
) {
  require is_rounded_from(point, segment, cut), is_near(segment, share, rect, distance)
  require share.part * cut.whole < cut.part * share.whole
  claim Segment { ..segment, to: point }.comes_within(rect, distance + 1)

  (from, to) = (segment.from, segment.to)
  moved = Share { part: share.part * cut.whole, whole: share.whole * cut.part }
  cut_on_axis(from.x, to.x, point.x, cut, share, moved, rect.x, rect.x + rect.width)
  cut_on_axis(from.y, to.y, point.y, cut, share, moved, rect.y, rect.y + rect.height)
  half_units_add_less_than_one(
    shortfall(from.x, to.x, share, rect.x, rect.x + rect.width),
    shortfall(from.y, to.y, share, rect.y, rect.y + rect.height),
    shortfall(from.x, point.x, moved, rect.x, rect.x + rect.width),
    shortfall(from.y, point.y, moved, rect.y, rect.y + rect.height),
    distance,
    share.whole,
    cut.part,
  )
}

// The same goes for what comes after it.
pub proof fn cut_rest_is_near(
  segment: Segment,
  point: Point,
  cut: Share,
  share: Share,
  rect: Rect,
  distance: Distance,
) {
  require is_rounded_from(point, segment, cut), is_near(segment, share, rect, distance)
  require share.part * cut.whole > cut.part * share.whole
  claim Segment { ..segment, from: point }.comes_within(rect, distance + 1)

  backward = Segment { from: segment.to, to: segment.from }
  near_either_way(segment, share, rect, distance)
  cut_start_is_near(backward, point, rest_of(cut), rest_of(share), rect, distance)
}

spec fn rest_of(share: Share) -> Share { Share { ..share, part: share.whole - share.part } }

proof fn near_either_way(segment: Segment, share: Share, rect: Rect, distance: Int) {
  require is_near(segment, share, rect, distance)
  claim is_near(Segment { from: segment.to, to: segment.from }, rest_of(share), rect, distance)
}

pub proof fn within_either_way(segment: Segment, rect: Rect, distance: Int) {
  require segment.comes_within(rect, distance)
  claim Segment { from: segment.to, to: segment.from }.comes_within(rect, distance)

  backward = Segment { from: segment.to, to: segment.from }
  prove every share: Share {
    if is_near(segment, share, rect, distance) { backward.comes_within(rect, distance) }
  } by {
    near_either_way(segment, share, rect, distance)
  }
}

proof fn cut_on_axis(
  from: Int,
  to: Int,
  point: Int,
  cut: Share,
  share: Share,
  moved: Share,
  low: Int,
  high: Int,
) {
  require moved == Share { part: share.part * cut.whole, whole: share.whole * cut.part }
  require share.part >= 0, cut.part >= 0, moved.part <= moved.whole
  require -cut.whole <= 2 * ((point - from) * cut.whole - (to - from) * cut.part) <= cut.whole
  claim 2 * shortfall(from, point, moved, low, high)
    <= 2 * shortfall(from, to, share, low, high) * cut.part + moved.whole

  error = 2 * ((point - from) * cut.whole - (to - from) * cut.part)
  mul_monotonic(error, cut.whole, share.part)
}

proof fn half_units_add_less_than_one(
  a: Int,
  b: Int,
  far_a: Int,
  far_b: Int,
  distance: Int,
  unit: Int,
  scale: Int,
) {
  require unit > 0, scale > 0, distance * unit > 0
  require a * a + b * b < (distance * unit) * (distance * unit)
  require 0 <= 2 * far_a <= (2 * a + unit) * scale, 0 <= 2 * far_b <= (2 * b + unit) * scale
  claim far_a * far_a + far_b * far_b
    < ((distance + 1) * unit * scale) * ((distance + 1) * unit * scale)

  sides_are_shorter(a, b, distance * unit)
  (wide_a, wide_b, limit) = (2 * a + unit, 2 * b + unit, 2 * (distance + 1) * unit)
  product_grows(2 * far_a, 2 * far_a, wide_a * scale, wide_a * scale)
  product_grows(2 * far_b, 2 * far_b, wide_b * scale, wide_b * scale)
}

// A segment that's near a sliding rectangle at two places is near it all the way between them.
pub proof fn near_between(segment: Segment, a: Rect, rect: Rect, b: Rect, distance: Int) {
  require rect.is_between(a, b),
    segment.comes_within(a, distance),
    segment.comes_within(b, distance)
  claim segment.comes_within(rect, distance)

  if rect != a and rect != b {
    prove every early: Share {
      every late: Share {
        if is_near(segment, early, a, distance) and is_near(segment, late, b, distance) {
          segment.comes_within(rect, distance)
        }
      }
    } by {
      ahead = max(b.x - rect.x, rect.x - b.x) + max(b.y - rect.y, rect.y - b.y)
      behind = max(a.x - rect.x, rect.x - a.x) + max(a.y - rect.y, rect.y - a.y)
      mixed_share_is_near(segment, a, rect, b, distance, early, late, ahead, behind)
    }
  }
}

// The rectangle is a weighted mean of a and b, so take the same mean of the two near points.
proof fn mixed_share_is_near(
  segment: Segment,
  a: Rect,
  rect: Rect,
  b: Rect,
  distance: Int,
  early: Share,
  late: Share,
  of_a: Int,
  of_b: Int,
) {
  require a.shape() == rect.shape(), b.shape() == rect.shape(), of_a > 0, of_b > 0
  require (of_a + of_b) * rect.x == of_a * a.x + of_b * b.x
  require (of_a + of_b) * rect.y == of_a * a.y + of_b * b.y
  require is_near(segment, early, a, distance), is_near(segment, late, b, distance)
  claim segment.comes_within(rect, distance)

  (from, to) = (segment.from, segment.to)
  (i, j) = (of_a * late.whole, of_b * early.whole)
  share = Share { part: i * early.part + j * late.part, whole: i * early.whole + j * late.whole }
  prove 0 <= share.part <= share.whole
  mix_on_axis(from.x, to.x, a.x, rect.x, b.x, rect.width, early, late, share, i, j)
  mix_on_axis(from.y, to.y, a.y, rect.y, b.y, rect.height, early, late, share, i, j)
  (a_across, a_down) = (
    shortfall(from.x, to.x, early, a.x, a.x + a.width),
    shortfall(from.y, to.y, early, a.y, a.y + a.height),
  )
  (b_across, b_down) = (
    shortfall(from.x, to.x, late, b.x, b.x + b.width),
    shortfall(from.y, to.y, late, b.y, b.y + b.height),
  )
  scaling_keeps_shorter(a_across, a_down, distance * early.whole, i)
  scaling_keeps_shorter(b_across, b_down, distance * late.whole, j)
  sum_is_shorter(
    a_across * i,
    a_down * i,
    distance * early.whole * i,
    b_across * j,
    b_down * j,
    distance * late.whole * j,
  )
  across = shortfall(from.x, to.x, share, rect.x, rect.x + rect.width)
  down = shortfall(from.y, to.y, share, rect.y, rect.y + rect.height)
  product_grows(across, across, a_across * i + b_across * j, a_across * i + b_across * j)
  product_grows(down, down, a_down * i + b_down * j, a_down * i + b_down * j)
  near_point_is_enough(segment, share, rect, distance)
}

proof fn mix_on_axis(
  from: Int,
  to: Int,
  a: Int,
  low: Int,
  b: Int,
  size: Int,
  early: Share,
  late: Share,
  share: Share,
  i: Int,
  j: Int,
) {
  require share
    == Share { part: i * early.part + j * late.part, whole: i * early.whole + j * late.whole }
  require low * share.whole == a * early.whole * i + b * late.whole * j, i > 0, j > 0
  claim shortfall(from, to, share, low, low + size)
    <= shortfall(from, to, early, a, a + size) * i + shortfall(from, to, late, b, b + size) * j
}

proof fn scaling_keeps_shorter(a: Int, b: Int, limit: Int, scale: Int) {
  require a * a + b * b < limit * limit, limit > 0, scale > 0
  claim (a * scale) * (a * scale) + (b * scale) * (b * scale) < (limit * scale) * (limit * scale)
  claim limit * scale > 0
}

// The triangle inequality.
proof fn sum_is_shorter(a: Int, b: Int, first: Int, c: Int, d: Int, second: Int) {
  require a * a + b * b < first * first, c * c + d * d < second * second, first > 0, second > 0
  claim (a + c) * (a + c) + (b + d) * (b + d) < (first + second) * (first + second)

  (dot, cross) = (a * c + b * d, a * d - b * c)
  prove cross * cross >= 0
  prove dot * dot + cross * cross == (a * a + b * b) * (c * c + d * d)  // Lagrange's identity.
  product_grows(a * a + b * b, c * c + d * d, first * first, second * second)
  if dot > first * second { square_grows(first * second, dot) }
}

proof fn square_grows(small: Int, large: Int) {
  require 0 <= small < large
  claim small * small < large * large
}
