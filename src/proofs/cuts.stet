// Cutting a segment at one of its own points changes nothing about what it's near.
part of geometry

pub spec fn lies_on(point: Point, from: Point, to: Point) -> Bool {
  opaque
  any cut: Share { is_picked_by(cut, point, from, to) }
}

pub spec fn is_picked_by(cut: Share, point: Point, from: Point, to: Point) -> Bool {
  0 <= cut.part <= cut.whole
    and cut.whole > 0
    and (point.x - from.x) * cut.whole == (to.x - from.x) * cut.part
    and (point.y - from.y) * cut.whole == (to.y - from.y) * cut.part
}

pub proof fn ends_lie_on(from: Point, to: Point) {
  claim lies_on(from, from, to) and lies_on(to, from, to)

  prove is_picked_by(Share { part: 0, whole: 1 }, from, from, to)
  prove is_picked_by(Share { part: 1, whole: 1 }, to, from, to)
}

pub proof fn lies_on_longer(point: Point, from: Point, near: Point, far: Point) {
  require lies_on(point, from, near), lies_on(near, from, far)
  claim lies_on(point, from, far)

  prove every a: Share {
    every b: Share {
      if is_picked_by(a, point, from, near) and is_picked_by(b, near, from, far) {
        lies_on(point, from, far)
      }
    }
  } by {
    product_grows(a.part, b.part, a.whole, b.whole)
    prove is_picked_by(Share { part: a.part * b.part, whole: a.whole * b.whole }, point, from, far)
  }
}

pub proof fn cut_changes_nothing(from: Point, point: Point, to: Point, rect: Rect, distance: Int) {
  spec (all, early, late) =
    (Segment { from, to }, Segment { from, to: point }, Segment { from: point, to })

  require lies_on(point, from, to)

  claim all.comes_within(rect, distance)
    == (early.comes_within(rect, distance) or late.comes_within(rect, distance))

  prove every cut: Share {
    every share: Share {
      if is_picked_by(cut, point, from, to) {
        (if is_near(all, share, rect, distance) {
          early.comes_within(rect, distance) or late.comes_within(rect, distance)
        })
          and if is_near(early, share, rect, distance) or is_near(late, share, rect, distance) {
            all.comes_within(rect, distance)
          }
      }
    }
  } by {
    // These are where the two points are on the whole segment, out of `whole`.
    (whole, at, cut_at) = (share.whole * cut.whole, share.part * cut.whole, cut.part * share.whole)
    if is_near(all, share, rect, distance) {
      if at <= cut_at and cut.part > 0 {
        same_point_is_near(all, share, early, Share { part: at, whole: cut_at }, rect, distance)
      } else {
        same_point_is_near(
          all,
          share,
          late,
          Share { part: at - cut_at, whole: whole - cut_at },
          rect,
          distance,
        )
      }
    }

    if is_near(early, share, rect, distance) {
      same_point_is_near(
        early,
        share,
        all,
        Share { part: share.part * cut.part, whole },
        rect,
        distance,
      )
    }

    if is_near(late, share, rect, distance) {
      part = cut_at + share.part * (cut.whole - cut.part)
      same_point_is_near(late, share, all, Share { part, whole }, rect, distance)
    }
  }
}

spec fn agree_on_axis(
  from: Int,
  to: Int,
  share: Share,
  start: Int,
  end: Int,
  other: Share,
) -> Bool {
  (from * share.whole + (to - from) * share.part) * other.whole
    == (start * other.whole + (end - start) * other.part) * share.whole
}

proof fn same_point_is_near(
  a: Segment,
  share: Share,
  b: Segment,
  other: Share,
  rect: Rect,
  distance: Int,
) {
  require is_near(a, share, rect, distance), 0 <= other.part <= other.whole, other.whole > 0
  require agree_on_axis(a.from.x, a.to.x, share, b.from.x, b.to.x, other)
  require agree_on_axis(a.from.y, a.to.y, share, b.from.y, b.to.y, other)
  claim b.comes_within(rect, distance)

  (right, bottom) = (rect.x + rect.width, rect.y + rect.height)
  shortfalls_agree(a.from.x, a.to.x, share, b.from.x, b.to.x, other, rect.x, right)
  shortfalls_agree(a.from.y, a.to.y, share, b.from.y, b.to.y, other, rect.y, bottom)
  across = shortfall(a.from.x, a.to.x, share, rect.x, right)
  down = shortfall(a.from.y, a.to.y, share, rect.y, bottom)
  scaling_keeps_shorter(across, down, distance * share.whole, other.whole)
  wide = shortfall(b.from.x, b.to.x, other, rect.x, right)
  high = shortfall(b.from.y, b.to.y, other, rect.y, bottom)
  shrinking_keeps_shorter(wide, high, distance * other.whole, share.whole)
}

proof fn shortfalls_agree(
  from: Int,
  to: Int,
  share: Share,
  start: Int,
  end: Int,
  other: Share,
  low: Int,
  high: Int,
) {
  require agree_on_axis(from, to, share, start, end, other), share.whole > 0, other.whole > 0
  claim shortfall(from, to, share, low, high) * other.whole
    == shortfall(start, end, other, low, high) * share.whole
}

proof fn shrinking_keeps_shorter(a: Int, b: Int, limit: Int, scale: Int) {
  require (a * scale) * (a * scale) + (b * scale) * (b * scale) < (limit * scale) * (limit * scale)
  claim a * a + b * b < limit * limit
}
