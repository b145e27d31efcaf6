part of fork

// Whether a trunk has a path's first points, and then stops somewhere on its next segment.
spec fn is_start_of(trunk: [Point], path: [Point]) -> Bool {
  last = trunk.size - 1
  0 < last < path.size
    and (every at in 0..last { trunk[at] == path[at] })
    and lies_on(trunk[last], path[last - 1], path[last])
}

proof fn starts_all(shorter: [Point], trunk: [Point], paths: [List<Point>]) {
  require is_start_of(shorter, trunk)
  claim every path in paths {
    if is_start_of(trunk, path) { is_start_of(shorter, path) }
  } by {
    last = trunk.size - 1
    if shorter.size == trunk.size {
      lies_on_longer(shorter[last], path[last - 1], trunk[last], path[last])
    }
  }
}

spec fn make_up(trunk: [Point], rest: [Point], path: [Point]) -> Bool {
  every rect: Rect {
    every distance: Int {
      passes(path, rect, distance)
        == (passes(trunk, rect, distance) or (rest.size >= 2 and passes(rest, rect, distance)))
    }
  }
}

proof fn parts_make_up(trunk: [Point], rest: [Point], path: [Point]) {
  spec last = trunk.size - 1

  require is_start_of(trunk, path)
  require rest
    == if trunk[last] == path[last] { path[last..] } else { [trunk[last]] + path[last..] }

  claim make_up(trunk, rest, path)

  prove every rect: Rect {
    every distance: Int {
      passes(path, rect, distance)
        == (passes(trunk, rect, distance) or (rest.size >= 2 and passes(rest, rect, distance)))
    }
  } by {
    cut_changes_nothing(path[last - 1], trunk[last], path[last], rect, distance)
  }
}

proof fn line_is_carried(fork: Fork, line: Line, path: [Point], rest: Line) {
  require look_alike(path, line.points), make_up(fork.trunk.points, rest.points, path)
  require line.points.size >= 2,
    fork.trunk.points.size >= 2,
    rest.points.size < 2 or fork.branches.has(rest)
  claim fork.carries(line)
}
