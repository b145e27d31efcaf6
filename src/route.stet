// A line that has been measured and halved.
import ./diagram { Line, Role }
import ./geometry { Coordinate, Point, Segment }

// `starts` says how far along the line each segment begins. The halves meet at the point with whole
// coordinates that's nearest to the midpoint, so they stray less than a unit from the true halves.
pub data Route {
  segments: List<Segment>,
  starts: List<F64>,
  length: F64,
  first_half: List<Segment>,
  second_half: List<Segment>,
}

pub fn Route.of(line: Line) -> Route {
  require line.points.size >= 2

  claim result.follows(line)

  segments = List.filled_by(line.points.size - 1, i => Segment {
    from: line.points[i],
    to: line.points[i + 1],
  })

  var starts = List<F64>(), length = 0.0
  for segment in segments {
    starts.push(length)
    length += segment.length()
  }

  cut = starts.find_last_where(start => start <= length / 2.0) else panic("the first start is 0")
  midpoint = point_along(segments[cut], length / 2.0 - starts[cut])
  first_half = segments[..cut] + [Segment { ..segments[cut], to: midpoint }]
  second_half = [Segment { ..segments[cut], from: midpoint }] + segments[cut + 1..]
  Route { segments, starts, length, first_half, second_half }
}

// The point that a label would like to be near.
pub fn Route.home(self, role: Role) -> Point {
  match role {
    :start => @segments[0].from
    :middle => @second_half[0].from
    :end => @segments[@segments.size - 1].to
  }
}

// The part of the line that a label has to stay away from.
pub fn Route.wrong_half(self, role: Role) -> [Segment] {
  match role {
    :start => @second_half
    :middle => []
    :end => @first_half
  }
}

pub spec fn Route.follows(self, line: Line) -> Bool {
  @segments.size == line.points.size - 1 and every at, segment in @segments {
    segment == Segment { from: line.points[at], to: line.points[at + 1] }
  }
}

fn point_along(segment: Segment, distance: F64) -> Point {
  if segment.from == segment.to { return segment.from }
  share = distance / segment.length()
  Point {
    x: between(segment.from.x, segment.to.x, share),
    y: between(segment.from.y, segment.to.y, share),
  }
}

fn between(from: Coordinate, to: Coordinate, share: F64) -> Coordinate {
  exact = F64(from) + F64(to - from) * share
  exact.round().to_int(min(from, to), max(from, to)) else panic("the share is from 0 to 1")
}
