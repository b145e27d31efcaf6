part of route

proof fn divider_follows_rule(route: Route, role: Role, divider: Divider, doubles_back: Bool) {
  spec other_role = if role == :start { Role.end } else { Role.start }

  require role != :middle, divider.point == route.midpoint.point, route.segments.size > 0
  require divider.ahead.x == route.home(other_role).x - route.home(role).x
  require divider.ahead.y == route.home(other_role).y - route.home(role).y
  require doubles_back == any segment in route.wrong_half(other_role) {
    divider.is_passed_by(segment.from.bounds()) or divider.is_passed_by(segment.to.bounds())
  }

  claim every line: Line {
    every rect: Rect {
      if route.follows(line) {
        rules.reaches_past(rect, role, line, route.midpoint)
          == (not doubles_back and divider.is_passed_by(rect.bounds()))
      }
    }
  } by {
    midpoint = route.midpoint
    prove every point: Point {
      divider.is_passed_by(point.bounds()) == rules.is_past(point.x, point.y, role, line, midpoint)
    }

    // The half's segments and the line's points are two ways to list the same corners.
    prove every at, point in line.points {
      if (at <= midpoint.segment) == (role == :start) and not doubles_back {
        not divider.is_passed_by(point.bounds())
      }
    } by {
      if role == :end {
        prove route.second_half[at - midpoint.segment - 1].to == point
      }
    }

    prove every at, segment in route.wrong_half(other_role) {
      if rules.stops_at(midpoint, role, line) {
        not divider.is_passed_by(segment.from.bounds())
          and not divider.is_passed_by(segment.to.bounds())
      }
    } by {
      first = if role == :start { at } else { midpoint.segment + at }
      prove segment.from
        == if role == :end and at == 0 { midpoint.point } else { line.points[first] }
      prove segment.to
        == if role == :start and at == midpoint.segment {
          midpoint.point
        } else {
          line.points[first + 1]
        }
    }

    foremost_corner_is_enough(divider, role, line, midpoint, rect)
  }
}

spec fn divides(divider: Divider, role: Role, line: Line, midpoint: Midpoint) -> Bool {
  (start, end) = (rules.segment_of(line, 0).from, rules.segment_of(line, line.points.size - 2).to)
  divider.point == midpoint.point and match role {
    :start => divider.ahead.x == end.x - start.x and divider.ahead.y == end.y - start.y
    :middle => false
    :end => divider.ahead.x == start.x - end.x and divider.ahead.y == start.y - end.y
  }
}

proof fn foremost_corner_is_enough(
  divider: Divider,
  role: Role,
  line: Line,
  midpoint: Midpoint,
  rect: Rect,
) {
  require divides(divider, role, line, midpoint)
  claim divider.is_passed_by(rect.bounds()) == any x in [rect.x, rect.x + rect.width] {
    any y in [rect.y, rect.y + rect.height] { rules.is_past(x, y, role, line, midpoint) }
  }
}
