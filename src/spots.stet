// Finds the free spots for a label, cheapest first.
import ./board { Board, Placement }
import ./course { Course }
import ./geometry { Rect }
import ./scene { Obstacle }
import ./track { Track, straying_cost, tracks_beside }

pub data Spot { label: Size, placement: Placement }

// A walk goes along a track from its cheapest step, in a direction that's 1 or -1.
data Walk { track: Size, direction: Int, step: Int, cost: Int }

// Returns up to `limit` spots, spaced out along the line. If any step of a track is free, it finds
// at least one, unless that's beside a slanting segment and only fits by the luck of rounding.
pub fn free_spots(board: Board, label: Size, limit: Size) -> List<Spot> {
  spots_clear_of(board, label, limit, rect => board.obstacle(label, rect))
}

// The spots that would be free if there were no other labels.
pub fn possible_spots(board: Board, label: Size, limit: Size) -> List<Spot> {
  spots_clear_of(board, label, limit, rect => board.scene.obstacle(board.label(label), rect))
}

fn spots_clear_of(
  board: Board,
  label: Size,
  limit: Size,
  obstacle_at: pure fn(Rect) -> Obstacle?,
) -> List<Spot> {
  claim every spot in result { spot.label == label }

  tracks = tracks_of(board, label)
  var walks = Heap<Walk>(), spots = List<Spot>()
  for at, track in tracks {
    step = track.cheapest_step()
    for direction in [1, -1] {
      walks.push(Walk { track: at, direction, step, cost: track.cost(step) }, goes_first)
    }
  }

  while spots.size < limit and walks.pop(goes_first) is some(walk) {
    track = tracks[walk.track]
    end = if walk.direction == 1 { track.course.last } else { track.course.first }
    if obstacle_at(track.course.rect(walk.step)) is some(obstacle) {
      step = step_past(obstacle, track.course, walk.step, end) else continue
      walks.push(Walk { ..walk, step, cost: track.cost(step) }, goes_first)
      continue
    }

    // Both walks start at the cheapest step, and only one should report it.
    if walk.direction == 1 or walk.step != track.cheapest_step() {
      spots.push(spot_at(board, label, track.placement(walk.step)))
    }

    if walk.step != end {
      step = walk.step + walk.direction * min(track.extent / 2 + 1, (end - walk.step).abs())
      walks.push(Walk { ..walk, step, cost: track.cost(step) }, goes_first)
    }
  }

  spots
}

fn tracks_of(board: Board, label: Size) -> List<Track> {
  route = board.scene.routes[board.label(label).line]
  tracks_beside(route, board.label(label).role, board.shapes[label], board.scene.options.gap)
}

fn goes_first(a: Walk, b: Walk) -> Bool {
  (a.cost, a.track, b.direction) < (b.cost, b.track, a.direction)
}

// The first step from `blocked` toward `end` that's clear of an obstacle. An obstacle is convex, so
// on a straight run the steps that it blocks are all together, and a search by halves finds where
// they stop. That makes a long line as quick as a short one.
fn step_past(obstacle: Obstacle, course: Course, blocked: Int, end: Int) -> Int? {
  var inside = blocked, outside = course.straight_until(blocked, end)
  while obstacle.blocks(course.rect(outside)) {
    if outside == end { return none }
    (inside, outside) = (outside, course.straight_until(outside, end))
  }

  while (outside - inside).abs() > 1 {
    middle = inside + (outside - inside) / 2
    if obstacle.blocks(course.rect(middle)) { inside = middle } else { outside = middle }
  }

  outside
}

// A spot where another line is only just far enough away is allowed, but it's worth straying by
// twice the label's thickness to avoid one.
fn spot_at(board: Board, label: Size, placement: Placement) -> Spot {
  thickness = min(placement.rect.width, placement.rect.height)
  penalty = if board.scene.has_other_line_near(board.label(label), placement.rect) {
    2 * thickness
  } else {
    0
  }

  cost = placement.cost + penalty * straying_cost
  Spot { label, placement: Placement { ..placement, cost } }
}
