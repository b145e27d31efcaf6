// Cuts lines that begin together into the trunk that they share, and the branches that are left.
part proofs/fork

import ./diagram { Line }
import ./geometry {
  Point, Rect, Segment, Share, cut_changes_nothing, ends_lie_on, lies_on, lies_on_longer,
}
import ./rules

// A line that ends with the trunk has no branch.
pub data Fork { trunk: Line, branches: List<Line> }

// The lines have to begin at the same point, and leave it in the same direction.
pub fn Fork.of(lines: [Line]) -> Fork {
  claim result.trunk.points.size >= 2
    and every branch in result.branches { branch.points.size >= 2 }
  claim every line in lines {
    line.points.first() == result.trunk.points.first() and result.carries(line)
  }

  paths = lines.map(line => corners(line.points))
  trunk = Line { points: trunk_of(paths) }
  rests = paths.map(path => Line { points: rest_after(trunk.points, path) })
  fork = Fork { trunk, branches: rests.filter(rest => rest.points.size >= 2) }
  prove every at, line in lines { fork.carries(line) } by {
    line_is_carried(fork, line, paths[at], rests[at])
  }

  fork
}

// A line's ends, and the points where it turns or doubles back. These don't depend on how it was
// cut into segments.
fn corners(points: [Point]) -> List<Point> {
  claim look_alike(result, points)
    and result.size <= points.size
    and result.first() == points.first()

  var kept = List<Point>()
  for at, point in points {
    invariant look_alike(kept, points[..at])  // What's been dropped made no difference.

    spec before = kept
    if kept.size >= 2 and is_on_the_way(kept[kept.size - 2], kept[kept.size - 1], point) {
      kept[kept.size - 1] = point
    } else if kept.last() != point {
      kept.push(point)
    }

    proof next_point_is_followed(before, kept, points[..at + 1])
  }

  kept
}

fn trunk_of(paths: [List<Point>]) -> List<Point> {
  claim result.size >= 2 and every path in paths { is_start_of(result, path) }

  var trunk = paths[0]
  for path in paths {
    shorter = common_start(trunk, path)
    proof starts_all(shorter, trunk, paths)
    trunk = shorter
  }

  trunk
}

// Both are lists of corners, so they part at the first corner that only one of them has, if not
// before.
fn common_start(a: [Point], b: [Point]) -> List<Point> {
  claim is_start_of(result, a) and is_start_of(result, b)

  var same = 0
  while same < a.size and same < b.size and a[same] == b[same] { same += 1 }

  prove every from: Point {
    every to: Point { lies_on(to, from, to) }
  } by {
    ends_lie_on(from, to)
  }

  if 0 < same < min(a.size, b.size) {
    if is_on_the_way(a[same - 1], a[same], b[same]) { return a[..same + 1] }
    if is_on_the_way(b[same - 1], b[same], a[same]) { return b[..same + 1] }
  }

  if same < 2 { panic("the lines set out together") }
  a[..same]
}

fn rest_after(trunk: [Point], path: [Point]) -> List<Point> {
  claim if is_start_of(trunk, path) { make_up(trunk, result, path) } by {
    parts_make_up(trunk, result, path)
  }

  last = trunk.size - 1
  if trunk[last] == path[last] { path[last..] } else { [trunk[last]] + path[last..] }
}

// Whether a point is exactly on the straight way between two others, and isn't either of them.
fn is_on_the_way(from: Point, point: Point, to: Point) -> Bool {
  claim if result { lies_on(point, from, to) } by { on_the_way_lies_on(from, point, to) }

  (x, y, next_x, next_y) = (point.x - from.x, point.y - from.y, to.x - point.x, to.y - point.y)
  x * next_y == y * next_x and x * next_x + y * next_y > 0
}

// Whether all of the trunk is part of a line, and the rest of that line is among the branches.
pub spec fn Fork.carries(self, line: Line) -> Bool {
  every rect: Rect {
    every distance: Int { @carries_by(line, rect, distance) }
  }
}

pub spec fn Fork.carries_by(self, line: Line, rect: Rect, distance: Int) -> Bool {
  if rules.comes_within(@trunk, rect, distance) {
    rules.comes_within(line, rect, distance)
  } else {
    not rules.comes_within(line, rect, distance)
      or any branch in @branches { rules.comes_within(branch, rect, distance) }
  }
}
