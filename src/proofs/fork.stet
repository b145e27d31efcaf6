part of fork

// Whether a path comes within some distance of a rectangle. Unlike a line, it may be a single
// point.
spec fn passes(path: [Point], rect: Rect, distance: Int) -> Bool {
  any at in 0..path.size { leg_to(path, at).comes_within(rect, distance) }
}

spec fn leg_to(path: [Point], at: Int) -> Segment {
  origin = Point { x: 0, y: 0 }
  Segment { from: path.get(max(at - 1, 0)) else origin, to: path.get(at) else origin }
}

// Whether two paths are near exactly the same things.
spec fn look_alike(a: [Point], b: [Point]) -> Bool {
  every rect: Rect {
    every distance: Int { passes(a, rect, distance) == passes(b, rect, distance) }
  }
}

// Whether a trunk has a path's first points, and then stops somewhere on its next segment.
spec fn is_start_of(trunk: [Point], path: [Point]) -> Bool {
  last = trunk.size - 1
  0 < last < path.size
    and (every at in 0..last { trunk[at] == path[at] })
    and lies_on(trunk[last], path[last - 1], path[last])
}

proof fn line_is_its_path(line: Line, rect: Rect, distance: Int) {
  require line.points.size >= 2
  claim rules.comes_within(line, rect, distance) == passes(line.points, rect, distance)

  ends_lie_on(line.points[0], line.points[1])
  cut_changes_nothing(line.points[0], line.points[0], line.points[1], rect, distance)
}

proof fn last_leg_is_added(path: [Point], rect: Rect, distance: Int) {
  spec last = path.size - 1

  require last >= 0

  claim passes(path, rect, distance)
    == (passes(path[..last], rect, distance) or leg_to(path, last).comes_within(rect, distance))
}

// The path's last point is skipped as a repeat, or is kept, or replaces one that's on the way to
// it.
proof fn next_point_is_followed(before: [Point], after: [Point], path: [Point]) {
  spec (size, last) = (before.size, path.size - 1)

  require last >= 0, look_alike(before, path[..last]), before.last() == path[..last].last()
  require (after == before and before.last() == path[last])
    or after == before + [path[last]]
    or (size >= 2
      and lies_on(before[size - 1], before[size - 2], path[last])
      and after == before.with_item_at(size - 1, path[last]))

  claim look_alike(after, path)

  prove every rect: Rect {
    every distance: Int {
      passes(after, rect, distance) == passes(path, rect, distance)
    }
  } by {
    last_leg_is_added(after, rect, distance)
    if after.size == size {
      leg = leg_to(before, size - 1)
      ends_lie_on(leg.from, leg.to)
      cut_changes_nothing(leg.from, leg.to, path[last], rect, distance)
    }
  }
}

proof fn starts_all(shorter: [Point], trunk: [Point], paths: [List<Point>]) {
  require is_start_of(shorter, trunk)
  claim every path in paths {
    if is_start_of(trunk, path) { is_start_of(shorter, path) }
  } by {
    last = trunk.size - 1
    if shorter.size == trunk.size {
      lies_on_longer(shorter[last], path[last - 1], trunk[last], path[last])
    }
  }
}

spec fn make_up(trunk: [Point], rest: [Point], path: [Point]) -> Bool {
  every rect: Rect {
    every distance: Int {
      passes(path, rect, distance)
        == (passes(trunk, rect, distance) or (rest.size >= 2 and passes(rest, rect, distance)))
    }
  }
}

proof fn parts_make_up(trunk: [Point], rest: [Point], path: [Point]) {
  spec last = trunk.size - 1

  require is_start_of(trunk, path)
  require rest
    == if trunk[last] == path[last] { path[last..] } else { [trunk[last]] + path[last..] }

  claim make_up(trunk, rest, path)

  // The legs after the fork's are the same.
  shift = path.size - rest.size
  prove every at in last + 1..path.size { leg_to(path, at) == leg_to(rest, at - shift) }
  ends_lie_on(path[last - 1], trunk[last])
  prove every rect: Rect {
    every distance: Int {
      passes(path, rect, distance)
        == (passes(trunk, rect, distance) or (rest.size >= 2 and passes(rest, rect, distance)))
    }
  } by {
    cut_changes_nothing(path[last - 1], trunk[last], path[last], rect, distance)
  }
}

proof fn on_the_way_lies_on(from: Point, point: Point, to: Point) {
  spec (x, y, next_x, next_y) = (point.x - from.x, point.y - from.y, to.x - point.x, to.y - point.y)

  require x * next_y == y * next_x, x * next_x + y * next_y > 0

  claim lies_on(point, from, to)

  part = x * x + y * y
  prove geometry.is_picked_by(
    Share { part, whole: part + x * next_x + y * next_y },
    point,
    from,
    to,
  )
}

proof fn line_is_carried(fork: Fork, line: Line, path: [Point], rest: Line) {
  require look_alike(path, line.points), make_up(fork.trunk.points, rest.points, path)
  require line.points.size >= 2,
    fork.trunk.points.size >= 2,
    rest.points.size < 2 or fork.branches.has(rest)
  claim fork.carries(line)

  prove every rect: Rect {
    every distance: Int { fork.carries_by(line, rect, distance) }
  } by {
    line_is_its_path(line, rect, distance)
  }
}
