// A line as a reader sees it, which doesn't depend on how it was cut into segments.
part proofs/outline

import ./diagram { Line }
import ./geometry { Point, Rect, Segment, Share, cut_changes_nothing, ends_lie_on, lies_on }
import ./rules

// The corners are a line's ends, and the points where it turns or doubles back. A leg is the
// straight stretch from one to the next. `legs_to` says how many it takes to reach each of the
// line's points.
pub data Outline { corners: List<Point>, legs_to: List<Size> }

pub fn Outline.of(line: Line) -> Outline {
  claim look_alike(result.corners, line.points)
    and result.corners.size <= line.points.size
    and result.corners.first() == line.points.first()

  claim result.follows(line)

  points = line.points[..]
  var kept = List<Point>(), legs_to = List<Size>()
  for at, point in points {
    invariant look_alike(kept, points[..at])       // What's been dropped made no difference.
    invariant are_traced(kept, legs_to, line, at)  // Every bend so far is a corner.

    spec (before, counts) = (kept, legs_to)
    if kept.size >= 2 and is_on_the_way(kept[kept.size - 2], kept[kept.size - 1], point) {
      kept[kept.size - 1] = point
    } else if kept.last() != point {
      kept.push(point)
    }

    legs_to.push(kept.size - 1)
    proof next_point_is_followed(before, kept, points[..at + 1])
    proof next_point_is_traced(before, counts, kept, line, at)
  }

  Outline { corners: kept, legs_to }
}

pub fn Outline.leg_count(self) -> Int { @corners.size - 1 }

pub fn Outline.leg(self, at: Size) -> Segment {
  Segment { from: @corners[at], to: @corners[at + 1] }
}

// A line of no length has no legs, but still keeps labels away, so this gives its point as one.
pub fn Outline.legs(self) -> List<Segment> {
  claim every line: Line {
    if @follows(line) and line.points.size >= 2 { look_like(result, line) }
  } by {
    legs_look_like_line(self, result, line)
  }

  if @corners is [point] { return [Segment { from: point, to: point }] }
  List.filled_by(@leg_count(), at => @leg(at))
}

// Whether a corner has some of the line before it, and some after.
pub fn Outline.is_bend(self, at: Size) -> Bool { 0 < at < @leg_count() }

// Whether a point is exactly on the straight way between two others, and isn't either of them.
pub fn is_on_the_way(from: Point, point: Point, to: Point) -> Bool {
  claim result == rules.goes_straight(from, point, to)
  claim if result { lies_on(point, from, to) } by { on_the_way_lies_on(from, point, to) }

  (x, y, next_x, next_y) = (point.x - from.x, point.y - from.y, to.x - point.x, to.y - point.y)
  x * next_y == y * next_x and x * next_x + y * next_y > 0
}

pub spec fn Outline.follows(self, line: Line) -> Bool {
  opaque
  look_alike(@corners, line.points) and are_traced(@corners, @legs_to, line, line.points.size)
}

// Whether some segments are near exactly the things that a line is.
pub spec fn look_like(segments: [Segment], line: Line) -> Bool {
  opaque
  every rect: Rect {
    every distance: Int {
      rules.comes_within(line, rect, distance)
        == any segment in segments { segment.comes_within(rect, distance) }
    }
  }
}
