// A line that has been measured and halved.
part proofs/route

import ./diagram { Line, Role }
import ./geometry { Coordinate, Direction, Divider, Point, Rect, Segment }
import ./outline { Outline }
import ./rules { Midpoint }

// The segments join the line's points as they were given, and the halves are made of those. The
// outline's legs join its bends. `length` is in millionths of a unit, and the halves meet at the
// point with whole coordinates that's nearest to halfway.
pub data Route {
  segments: List<Segment>,
  length: i128,
  midpoint: Midpoint,
  first_half: List<Segment>,
  second_half: List<Segment>,
  outline: Outline,
}

pub fn Route.of(line: Line) -> Route {
  require line.points.size >= 2

  claim result.follows(line)

  segments = List.filled_by(line.points.size - 1, i => Segment {
    from: line.points[i],
    to: line.points[i + 1],
  })

  // How far along the line each segment begins.
  var starts = List<i128>(), length: i128 = 0
  for at, segment in segments {
    invariant starts.size == at and length == rules.length_to(line, at)
    invariant every i, start in starts { start == rules.length_to(line, i) }

    starts.push(length)
    length += segment.millionths()
  }

  cut = starts.find_last_where(start => 2 * start <= length) else panic("the first start is 0")
  point = point_along(segments[cut], length - 2 * starts[cut])
  Route {
    segments,
    length,
    midpoint: Midpoint { segment: cut, point },
    first_half: segments[..cut] + [Segment { ..segments[cut], to: point }],
    second_half: [Segment { ..segments[cut], from: point }] + segments[cut + 1..],
    outline: Outline.of(line),
  }
}

// The point that a label would like to be near.
pub fn Route.home(self, role: Role) -> Point {
  match role {
    :start => @segments[0].from
    :middle => @midpoint.point
    :end => @segments[@segments.size - 1].to
  }
}

// The legs that have some of a label's part of the line, as the first and one past the last.
pub fn Route.legs_for(self, role: Role) -> (Int, Int) {
  to_midpoint = @outline.legs_to[@midpoint.segment + 1]
  match role {
    :start => (0, to_midpoint)
    :middle => (0, @outline.leg_count())
    :end => (max(0, to_midpoint - 1), @outline.leg_count())
  }
}

// The part of the line that a label has to stay away from.
pub fn Route.wrong_half(self, role: Role) -> [Segment] {
  match role {
    :start => @second_half
    :middle => []
    :end => @first_half
  }
}

// A label can be far from the wrong half and still lie alongside it, so it also has to stay behind
// a divider through the midpoint. There's none for a half that crosses it and doubles back.
pub fn Route.divider(self, role: Role) -> Divider? {
  claim every line: Line {
    every rect: Rect {
      if @follows(line) {
        rules.reaches_past(rect, role, line, @midpoint)
          == (result is some(found) and found.is_passed_by(rect.bounds()))
      }
    }
  }

  if role == :middle { return none }
  other_role = if role == :start { Role.end } else { Role.start }
  (from, to) = (@home(role), @home(other_role))
  divider = Divider {
    point: @midpoint.point,
    ahead: Direction { x: to.x - from.x, y: to.y - from.y },
  }

  doubles_back = @wrong_half(other_role).any(segment => {
    divider.is_passed_by(segment.from.bounds()) or divider.is_passed_by(segment.to.bounds())
  })

  proof divider_follows_rule(self, role, divider, doubles_back)
  if doubles_back { none } else { divider }
}

pub spec fn Route.follows(self, line: Line) -> Bool {
  @segments.size == line.points.size - 1
    and (every at, segment in @segments { segment == rules.segment_of(line, at) })
    and @length == rules.length_of(line)
    and rules.is_midpoint(line, @midpoint)
    and @first_half == rules.first_half(line, @midpoint)
    and @second_half == rules.second_half(line, @midpoint)
    and @outline.follows(line)
}

// The distance is doubled, so that half of a line's length is a whole number.
fn point_along(segment: Segment, twice_distance: i128) -> Point {
  claim rules.is_nearest_to(result, segment, twice_distance)

  length = segment.millionths()
  if length == 0 { return segment.from }
  Point {
    x: between(segment.from.x, segment.to.x, twice_distance, length),
    y: between(segment.from.y, segment.to.y, twice_distance, length),
  }
}

fn between(from: Coordinate, to: Coordinate, twice_distance: i128, length: i128) -> Coordinate {
  from + Int((twice_distance * (to - from) + length).floor_div(2 * length))
}
