import ./diagram { Line }
import ./geometry { Coordinate, Point, Rect, Segment, Shape }
import ./samples { line, rect }

fn tracks_along(route: Route, role: Role, shape: Shape, gap: Length) -> List<Track> {
  tracks_beside(route, role, shape, gap, Aim.on(route, role), is_flush: false)
}

fn tracks_of(points: [(Coordinate, Coordinate)], role: Role) -> List<Track> {
  tracks_along(Route.of(line(points)), role, Shape { width: 40, height: 10 }, 3)
}

fn best_rect(points: [(Coordinate, Coordinate)], role: Role) -> Rect? {
  track =
    try tracks_of(points, role).min_by(each_track => each_track.base_cost(each_track.cheapest_step))
  track.fit.course.rect(track.cheapest_step)
}

test "a label goes above a level line, at the part that it's meant for" {
  expect best_rect([(0, 0), (200, 0)], :start) == rect(0, -13, 40, 10)
  expect best_rect([(0, 0), (200, 0)], :middle) == rect(80, -13, 40, 10)
  expect best_rect([(0, 0), (200, 0)], :end) == rect(160, -13, 40, 10)
  expect best_rect([(200, 0), (0, 0)], :start) == rect(160, -13, 40, 10)
}

test "a label goes to the right of an upright line" {
  expect best_rect([(0, 0), (0, 200)], :middle) == rect(3, 95, 40, 10)
  expect best_rect([(0, 200), (0, 0)], :end) == rect(3, 0, 40, 10)
}

test "a label beside a slight slope is still centered on the midpoint" {
  expect best_rect([(0, 0), (1000, 10)], :middle) == rect(481, -9, 40, 10)
}

test "a label can slide past a bend and swing around it, but not slide off the end of its line" {
  expect tracks_of([(0, 0), (100, 0), (100, 50)], :middle)
      .map(track => (track.fit.course.first, track.fit.course.last))
    == [(0, 120), (0, 120), (1, 5), (-5, 50), (-5, 50)]
}

test "a slight bend has a short swing" {
  // The first two tracks and the last two are the sides of the legs.
  tracks = tracks_of([(0, 0), (100, 0), (200, 50)], :middle)
  expect tracks[2..tracks.size - 2].map(track => (track.fit.course.first, track.fit.course.last))
    == [(1, 1)]
}

test "a straight run has just its two sides, however it's cut" {
  expect tracks_of([(0, 0), (100, 0), (100, 0), (200, 0)], :middle)
      .map(track => (track.fit.course.first, track.fit.course.last))
    == [(0, 200), (0, 200)]
}

test "there are no tracks in the wrong half, or beside a repeated point" {
  expect tracks_of([(0, 0), (0, 0), (100, 0), (100, 50)], :start).map(track => track.fit.course.leg)
    == [0, 0]
}

test "a float's rounding doesn't bring a label inside the gap" {
  route = Route.of(line([(59_771_999, 0), (59_772_000, -74_445_729)]))
  for track in tracks_along(route, :middle, Shape { width: 0, height: 0 }, 74_445_729) {
    expect route.segments[0].keeps_away(track.fit.course.rect(1), 74_445_729)
  }
}

test "every step is the gap away from its segment, and none is cheaper than the cheapest" (
  segment: Segment,
  role: Role,
  shape: Shape,
  gap: Length,
  pick: u32,
) {
  route = Route.of(Line { points: [segment.from, segment.to] })
  for track in tracks_along(route, role, shape, gap) {
    step = track.fit.course.first + Int(pick) % (track.fit.course.last - track.fit.course.first + 1)
    placement = track.placement(step, is_near_another_line: false)
    expect placement.anchor is some(anchor)
      and segment.is_near_at(anchor.at, placement.rect, gap + 2)
    expect segment.keeps_away(placement.rect, gap)
    expect track.base_cost(track.cheapest_step) <= track.base_cost(step)
  }
}

test "every step of a swing is the gap away from both arms" (
  points: [Point; 3],
  shape: Shape,
  gap: Length,
  pick: u32,
) {
  route = Route.of(Line { points })
  for track in tracks_along(route, :middle, shape, gap) {
    (heading, _) = track.fit.course.directions()
    if track.fit.course.is_slanting() or heading.x == 0.0 or heading.y == 0.0 { continue }
    step = track.fit.course.first + Int(pick) % (track.fit.course.last - track.fit.course.first + 1)
    placement = track.placement(step, is_near_another_line: false)
    expect placement.anchor is some(anchor)
      and route.outline.leg(1).is_near_at(anchor.at, placement.rect, gap + 2)
    expect route.segments.all(segment => segment.keeps_away(placement.rect, gap))
    expect track.base_cost(track.cheapest_step) <= track.base_cost(step)
  }
}
