// Cuts lines that begin together into the trunk that they share, and the branches that are left.
part proofs/fork

import ./diagram { Line }
import ./geometry { Point, Rect, cut_changes_nothing, ends_lie_on, lies_on, lies_on_longer }
import ./outline { Outline, is_on_the_way, look_alike, passes }
import ./rules

// A line that ends with the trunk has no branch.
pub data Fork { trunk: Line, branches: List<Line> }

// The lines have to begin at the same point, and leave it in the same direction.
pub fn Fork.of(lines: [Line]) -> Fork {
  claim result.trunk.points.size >= 2
    and every branch in result.branches { branch.points.size >= 2 }
  claim every line in lines {
    line.points.first() == result.trunk.points.first() and result.carries(line)
  }

  paths = lines.map(line => Outline.of(line).corners)
  trunk = Line { points: trunk_of(paths) }
  rests = paths.map(path => Line { points: rest_after(trunk.points, path) })
  fork = Fork { trunk, branches: rests.filter(rest => rest.points.size >= 2) }
  prove every at, line in lines { fork.carries(line) } by {
    line_is_carried(fork, line, paths[at], rests[at])
  }

  fork
}

fn trunk_of(paths: [List<Point>]) -> List<Point> {
  claim result.size >= 2 and every path in paths { is_start_of(result, path) }

  var trunk = paths[0]
  for path in paths {
    shorter = common_start(trunk, path)
    proof starts_all(shorter, trunk, paths)
    trunk = shorter
  }

  trunk
}

// Both are lists of corners, so they part at the first corner that only one of them has, if not
// before.
fn common_start(a: [Point], b: [Point]) -> List<Point> {
  claim is_start_of(result, a) and is_start_of(result, b)

  var same = 0
  while same < a.size and same < b.size and a[same] == b[same] { same += 1 }

  prove every from: Point {
    every to: Point { lies_on(to, from, to) }
  } by {
    ends_lie_on(from, to)
  }

  if 0 < same < min(a.size, b.size) {
    if is_on_the_way(a[same - 1], a[same], b[same]) { return a[..same + 1] }
    if is_on_the_way(b[same - 1], b[same], a[same]) { return b[..same + 1] }
  }

  if same < 2 { panic("the lines set out together") }
  a[..same]
}

fn rest_after(trunk: [Point], path: [Point]) -> List<Point> {
  claim if is_start_of(trunk, path) { make_up(trunk, result, path) } by {
    parts_make_up(trunk, result, path)
  }

  last = trunk.size - 1
  if trunk[last] == path[last] { path[last..] } else { [trunk[last]] + path[last..] }
}

// Whether all of the trunk is part of a line, and the rest of that line is among the branches.
pub spec fn Fork.carries(self, line: Line) -> Bool {
  every rect: Rect {
    every distance: Int { @carries_by(line, rect, distance) }
  }
}

pub spec fn Fork.carries_by(self, line: Line, rect: Rect, distance: Int) -> Bool {
  if rules.comes_within(@trunk, rect, distance) {
    rules.comes_within(line, rect, distance)
  } else {
    not rules.comes_within(line, rect, distance)
      or any branch in @branches { rules.comes_within(branch, rect, distance) }
  }
}
