part of outline

// Whether a path comes within some distance of a rectangle. Unlike a line, it may be a single
// point.
pub spec fn passes(path: [Point], rect: Rect, distance: Int) -> Bool {
  any at in 0..leg_count_of(path) { leg_of(path, at).comes_within(rect, distance) }
}

// These are what `Outline.legs` gives for a list of corners, so a single point counts as one leg.
spec fn leg_count_of(path: [Point]) -> Int {
  if path.size <= 1 { path.size } else { path.size - 1 }
}

spec fn leg_of(path: [Point], at: Int) -> Segment {
  from = path.get(at) else Point { x: 0, y: 0 }
  Segment { from, to: path.get(at + 1) else from }
}

// Whether two paths are near exactly the same things.
pub spec fn look_alike(a: [Point], b: [Point]) -> Bool {
  every rect: Rect {
    every distance: Int { passes(a, rect, distance) == passes(b, rect, distance) }
  }
}

pub proof fn leg_is_on_line(outline: Outline, line: Line, at: Size, rect: Rect, distance: Int) {
  require outline.follows(line), line.points.size >= 2, at < outline.leg_count()
  claim if outline.leg(at).comes_within(rect, distance) { rules.comes_within(line, rect, distance) }

  prove leg_of(outline.corners, at) == outline.leg(at)
  prove passes(outline.corners, rect, distance) == passes(line.points, rect, distance)
}

proof fn legs_look_like_line(outline: Outline, legs: [Segment], line: Line) {
  spec corners = outline.corners

  require outline.follows(line), line.points.size >= 2
  require legs.size == leg_count_of(corners), every at, leg in legs { leg == leg_of(corners, at) }

  claim look_like(legs, line)

  prove every rect: Rect {
    every distance: Int {
      rules.comes_within(line, rect, distance)
        == any leg in legs { leg.comes_within(rect, distance) }
    }
  } by {
    prove passes(corners, rect, distance) == rules.comes_within(line, rect, distance)
  }
}

proof fn last_leg_is_added(path: [Point], rect: Rect, distance: Int) {
  spec last = path.size - 1

  require last >= 0

  claim passes(path, rect, distance)
    == (passes(path[..last], rect, distance) or last_leg(path).comes_within(rect, distance))

  if last == 1 {
    ends_lie_on(path[0], path[1])
    cut_changes_nothing(path[0], path[0], path[1], rect, distance)
  }
}

spec fn last_leg(path: [Point]) -> Segment { leg_of(path, leg_count_of(path) - 1) }

// The path's last point is skipped as a repeat, or is kept, or replaces one that's on the way to
// it.
proof fn next_point_is_followed(before: [Point], after: [Point], path: [Point]) {
  spec (size, last) = (before.size, path.size - 1)

  require last >= 0, look_alike(before, path[..last]), before.last() == path[..last].last()
  require (after == before and before.last() == path[last])
    or after == before + [path[last]]
    or (size >= 2
      and lies_on(before[size - 1], before[size - 2], path[last])
      and after == before.with_item_at(size - 1, path[last]))

  claim look_alike(after, path)

  prove every rect: Rect {
    every distance: Int {
      passes(after, rect, distance) == passes(path, rect, distance)
    }
  } by {
    last_leg_is_added(after, rect, distance)
    if after.size == size {
      leg = last_leg(before)
      ends_lie_on(leg.from, leg.to)
      cut_changes_nothing(leg.from, leg.to, path[last], rect, distance)
    }
  }
}

proof fn on_the_way_lies_on(from: Point, point: Point, to: Point) {
  spec (x, y, next_x, next_y) = (point.x - from.x, point.y - from.y, to.x - point.x, to.y - point.y)

  require x * next_y == y * next_x, x * next_x + y * next_y > 0

  claim lies_on(point, from, to)

  part = x * x + y * y
  prove geometry.is_picked_by(
    Share { part, whole: part + x * next_x + y * next_y },
    point,
    from,
    to,
  )
}

// Whether corners have every segment and every bend among some of a line's first points.
spec fn are_traced(corners: [Point], legs_to: [Size], line: Line, count: Int) -> Bool {
  last = corners.size - 1
  0 <= count <= line.points.size
    and legs_to.size == count
    and (if count == 0 {
      last == -1
    } else {
      legs_to[count - 1] == last and corners[last] == line.points[count - 1]
    })
    and (every i, early in legs_to {
      early <= last and every j in i..count { early <= legs_to[j] }
    })
    and (every at in 1..corners.size { corners[at - 1] != corners[at] })
    and (every at in 0..count - 1 { has_segment(corners, legs_to, line, at) })
    and (every at in 0..count - 1 { has_bend(corners, legs_to, line, at) })
    and heads_the_same_way(corners, rules.came_from(line, count - 1))
}

pub spec fn has_segment(corners: [Point], legs_to: [Size], line: Line, at: Int) -> Bool {
  segment = rules.segment_of(line, at)
  segment.from == segment.to
    or (legs_to.get(at + 1) is some(legs)
      and legs > 0
      and spans(leg_of(corners, legs - 1), segment))
}

pub spec fn has_bend(corners: [Point], legs_to: [Size], line: Line, at: Int) -> Bool {
  not rules.is_bend(line, at)
    or (legs_to.get(at) is some(legs)
      and legs > 0
      and legs_to.get(at + 1) is some(next)
      and next == legs + 1
      and corners.get(legs) == rules.segment_of(line, at).from)
}

// Whether a leg has all of a segment, if that's level or upright.
spec fn spans(leg: Segment, segment: Segment) -> Bool {
  (a, b, c, d) = (leg.from, segment.from, segment.to, leg.to)
  (if b.y == c.y {
    a.y == b.y and d.y == b.y and min(a.x, d.x) <= min(b.x, c.x) and max(b.x, c.x) <= max(a.x, d.x)
  })
    and if b.x == c.x {
      a.x == b.x
        and d.x == b.x
        and min(a.y, d.y) <= min(b.y, c.y)
        and max(b.y, c.y) <= max(a.y, d.y)
    }
}

// Whether going straight on from the last leg is going straight on from where the line came from.
spec fn heads_the_same_way(corners: [Point], came_from: Point?) -> Bool {
  before = came_from else return true
  leg = last_leg(corners)
  corners.size >= 2 and every next: Point {
    if rules.goes_straight(leg.from, leg.to, next) { rules.goes_straight(before, leg.to, next) }
  }
}

proof fn next_point_is_traced(
  before: [Point],
  legs_to: [Size],
  after: [Point],
  line: Line,
  at: Size,
) {
  spec size = before.size

  require at < line.points.size, are_traced(before, legs_to, line, at)
  require after
    == if size >= 2 and rules.goes_straight(before[size - 2], before[size - 1], line.points[at]) {
      before.with_item_at(size - 1, line.points[at])
    } else if before.last() != line.points[at] {
      before + [line.points[at]]
    } else {
      before
    }

  claim are_traced(after, legs_to + [after.size - 1], line, at + 1)

  if size >= 2 and rules.goes_straight(before[size - 2], before[size - 1], line.points[at]) {
    longer_leg_spans(before[size - 2], before[size - 1], line.points[at])
    longer_leg_heads_the_same_way(before[size - 2], before[size - 1], line.points[at])
  }
}

proof fn longer_leg_spans(a: Point, b: Point, c: Point) {
  require rules.goes_straight(a, b, c)
  claim a != c and b != c and spans(Segment { from: a, to: c }, Segment { from: b, to: c })
  claim spans(Segment { from: a, to: c }, Segment { from: a, to: b })
}

proof fn longer_leg_heads_the_same_way(a: Point, b: Point, c: Point) {
  require rules.goes_straight(a, b, c)
  claim every next: Point {
    if rules.goes_straight(a, c, next) { rules.goes_straight(b, c, next) }
  }
}
