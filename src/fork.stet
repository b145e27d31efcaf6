// Cuts lines that begin together into the trunk that they share, and the branches that are left.
import ./diagram { Line }
import ./geometry { Point }

// A line that ends with the trunk has no branch.
pub data Fork { trunk: Line, branches: List<Line> }

// The lines have to begin at the same point, and leave it in the same direction.
pub fn Fork.of(lines: [Line]) -> Fork {
  paths = lines.map(line => corners(line.points))
  var trunk = paths[0]
  for path in paths { trunk = common_start(trunk, path) }

  branches = paths.map(path => Line { points: rest_after(trunk, path) })
  Fork { trunk: Line { points: trunk }, branches: branches.filter(line => line.points.size >= 2) }
}

// A line's ends, and the points where it turns or doubles back. These don't depend on how it was
// cut into segments.
fn corners(points: [Point]) -> List<Point> {
  var kept = List<Point>()
  for point in points {
    if kept.last() == point { continue }
    if kept.size >= 2 and is_on_the_way(kept[kept.size - 2], kept[kept.size - 1], point) {
      kept[kept.size - 1] = point
    } else {
      kept.push(point)
    }
  }

  kept
}

// Both are lists of corners, so they part at the first corner that only one of them has, if not
// before.
fn common_start(a: [Point], b: [Point]) -> List<Point> {
  var same = 0
  while same < a.size and same < b.size and a[same] == b[same] { same += 1 }
  if 0 < same < min(a.size, b.size) {
    if is_on_the_way(a[same - 1], a[same], b[same]) { return a[..same + 1] }
    if is_on_the_way(b[same - 1], b[same], a[same]) { return b[..same + 1] }
  }

  a[..same]
}

fn rest_after(trunk: [Point], path: [Point]) -> List<Point> {
  last = trunk.size - 1
  if trunk[last] == path[last] { path[last..] } else { [trunk[last]] + path[last..] }
}

// Whether a point is exactly on the straight way between two others, and isn't either of them.
fn is_on_the_way(from: Point, point: Point, to: Point) -> Bool {
  (x, y, next_x, next_y) = (point.x - from.x, point.y - from.y, to.x - point.x, to.y - point.y)
  x * next_y == y * next_x and x * next_x + y * next_y > 0
}
