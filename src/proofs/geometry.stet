part of geometry

proof fn near_point_is_enough(segment: Segment, share: Share, rect: Rect, distance: Int) {
  claim if is_near(segment, share, rect, distance) { segment.comes_within(rect, distance) }
}

// A segment that comes near a rectangle is found by a search around it.
pub proof fn near_segment_meets_bounds(segment: Segment, rect: Rect, distance: Distance) {
  claim if segment.comes_within(rect, distance) { segment.bounds().meets(rect.bounds(distance)) }

  prove every share: Share {
    if is_near(segment, share, rect, distance) { segment.bounds().meets(rect.bounds(distance)) }
  } by {
    across = shortfall(segment.from.x, segment.to.x, share, rect.x, rect.x + rect.width)
    down = shortfall(segment.from.y, segment.to.y, share, rect.y, rect.y + rect.height)
    sides_are_shorter(across, down, distance * share.whole)
  }
}

proof fn sides_are_shorter(a: Int, b: Int, limit: Int) {
  require limit > 0, a * a + b * b < limit * limit
  claim a < limit and b < limit
}

proof fn mix_is_at_least(from: Int, to: Int, share: Share, least: Int) {
  require 0 <= share.part <= share.whole, least <= from, least <= to
  claim from * share.whole + (to - from) * share.part >= least * share.whole
}

// If both ends of a segment are far enough past a rectangle's foremost corner in the direction
// (x, y), then no point between them is near the rectangle.
proof fn gap_keeps_away(
  segment: Segment,
  rect: Rect,
  distance: Int,
  x: Int,
  y: Int,
  corner_x: Int,
  corner_y: Int,
  gap: Int,
) {
  require corner_x == if x > 0 { rect.x + rect.width } else { rect.x }
  require corner_y == if y > 0 { rect.y + rect.height } else { rect.y }
  require gap <= x * (segment.from.x - corner_x) + y * (segment.from.y - corner_y)
  require gap <= x * (segment.to.x - corner_x) + y * (segment.to.y - corner_y)
  claim if gap > 0 and gap * gap >= distance * distance * (x * x + y * y) {
    not segment.comes_within(rect, distance)
  }

  if gap > 0 and gap * gap >= distance * distance * (x * x + y * y) {
    prove every share: Share {
      if 0 <= share.part <= share.whole and share.whole > 0 {
        not is_near(segment, share, rect, distance)
      }
    } by {
      across = shortfall(segment.from.x, segment.to.x, share, rect.x, rect.x + rect.width)
      down = shortfall(segment.from.y, segment.to.y, share, rect.y, rect.y + rect.height)
      start = x * (segment.from.x - corner_x) + y * (segment.from.y - corner_y)
      end = x * (segment.to.x - corner_x) + y * (segment.to.y - corner_y)
      mix_is_at_least(start, end, share, gap)

      // On each axis, the point leads the corner by no more than it's outside the rectangle.
      lead_on_axis(segment.from.x, segment.to.x, share, rect.x, rect.x + rect.width, x, corner_x)
      lead_on_axis(segment.from.y, segment.to.y, share, rect.y, rect.y + rect.height, y, corner_y)
      projection_is_shorter(max(x, -x), max(y, -y), across, down, gap, distance, share.whole)
    }
  }
}

proof fn lead_on_axis(from: Int, to: Int, share: Share, low: Int, high: Int, x: Int, corner: Int) {
  require corner == if x > 0 { high } else { low }
  claim x * ((from - corner) * share.whole + (to - from) * share.part)
    <= max(x, -x) * shortfall(from, to, share, low, high)
}

// The Cauchy-Schwarz inequality: (a, b) is at least as long as its projection on (x, y).
proof fn projection_is_shorter(
  x: Int,
  y: Int,
  a: Int,
  b: Int,
  gap: Int,
  distance: Int,
  scale: Int,
) {
  require gap > 0, scale > 0, gap * scale <= x * a + y * b
  require gap * gap >= distance * distance * (x * x + y * y)
  claim a * a + b * b >= (distance * scale) * (distance * scale)

  dot = x * a + y * b
  cross = x * b - y * a
  norm = x * x + y * y
  product_grows(gap * scale, gap * scale, dot, dot)
  prove cross * cross >= 0
  prove dot * dot + cross * cross == norm * (a * a + b * b)  // Lagrange's identity.
  mul_monotonic(distance * distance * norm, gap * gap, scale * scale)
}

proof fn root_is_unique(root: Int, n: Int) {
  require root >= 0, root * root <= n < (root + 1) * (root + 1)
  claim root == square_root(n)
}
