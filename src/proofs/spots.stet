part of spots

spec fn lies_in(step: Int, from: Int, to: Int) -> Bool { min(from, to) <= step <= max(from, to) }

// Whether an obstacle covers the label at one step of a course that needs no rounding.
spec fn hides(obstacle: Obstacle, course: Course, step: Int) -> Bool {
  any rect: Rect { course.is_at(step, rect) and obstacle.covers(rect) }
}

proof fn hides_between(obstacle: Obstacle, course: Course, from: Int, to: Int) {
  claim every rect: Rect {
    step = course.step_of(rect)
    if hides(obstacle, course, from)
        and hides(obstacle, course, to)
        and course.is_at(step, rect)
        and lies_in(step, from, to) {
      obstacle.covers(rect)
    }
  } by {
    prove every a: Rect {
      every b: Rect {
        if course.is_at(from, a)
            and course.is_at(to, b)
            and obstacle.covers(a)
            and obstacle.covers(b) {
          obstacle.covers(rect)
        }
      }
    } by {
      slides_straight(course, a, rect, b)  // The course is straight, and the obstacle is convex.
      covers_between(obstacle, a, rect, b)
    }
  }
}

// Every free step of a track is still ahead of some walk.
spec fn has_walks(walks: [Walk], board: Board, label: Size, tracks: [Track], at: Int) -> Bool {
  track = tracks.get(at) else return true
  every rect: Rect {
    if track.fit.course.passes(rect) and board.permits(label, rect) {
      any walk in walks {
        walk.track == at and walk.has_ahead(track.fit.course.step_of(rect))
      }
    }
  }
}

spec fn Walk.has_ahead(self, step: Int) -> Bool {
  if @direction == 1 { @step <= step } else { step <= @step }
}

spec fn pass_every_spot(tracks: [Track], board: Board, label: Size) -> Bool {
  label < board.placements.size and every rect: Rect {
    if rect.shape() == board.shapes[label] and board.roster.is_open_spot(label, rect) {
      board.roster.allows(label, rect) and any track in tracks { track.fit.course.passes(rect) }
    }
  }
}

proof fn spots_are_passed(tracks: [Track], board: Board, label: Size) {
  spec (roster, courses) = (board.roster, tracks.map(track => track.fit.course))

  require label < board.placements.size
  require covers_part(
    courses,
    roster.route(label),
    roster.part_of_route(label),
    board.shapes[label],
    board.options().gap,
  )

  claim pass_every_spot(tracks, board, label)

  prove every rect: Rect {
    if rect.shape() == board.shapes[label] and roster.is_open_spot(label, rect) {
      roster.allows(label, rect) and any track in tracks { track.fit.course.passes(rect) }
    }
  } by {
    (route, options) = (roster.route(label), board.options())
    if roster.trunk(label) is some(trunk) {
      every_spot_is_reached(
        courses, route, rect, placeholder_label, trunk.own_scene.diagram, options,
      )
    } else {
      every_spot_is_reached(
        courses,
        route,
        rect,
        roster.label(label),
        roster.scene.diagram,
        options,
      )
    }
  }
}
