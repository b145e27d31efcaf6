// Finds the free spots for a label, cheapest first.
part proofs/spots

import ./board { Board, Placement }
import ./course { Course, covers_part, every_spot_is_reached, slides_straight }
import ./fit { Aim }
import ./geometry { Bounds, Rect }
import ./scene { Obstacle, covers_between }
import ./track { Track, keeps_flush, straying_that_costs, tracks_beside }
import ./trunk { placeholder_label }

pub data Spot { label: Size, placement: Placement }

// A walk goes along a track from its cheapest step, in a direction that's 1 or -1. `cost` is the
// base cost of the step that it has got to.
data Walk { track: Size, direction: Int, step: Int, cost: Int }

// Returns up to `limit` spots, spaced out along the line. If any step of a track is free, it finds
// at least one, unless that faces the line with a corner and only fits by the luck of rounding.
pub fn free_spots(board: Board, label: Size, limit: Size) -> List<Spot> {
  find_spots(board, label, limit, avoids_labels: true)
}

// The spots that would be free if there were no other labels.
pub fn possible_spots(board: Board, label: Size, limit: Size) -> List<Spot> {
  find_spots(board, label, limit, avoids_labels: false)
}

// Covers every spot that would cost a label less than its place does, with some to spare.
pub fn area_of_cheaper_spots(board: Board, label: Size) -> Bounds {
  placed = board.placement(label)
  home = board.roster.route(label).home(board.roster.label(label).role)
  size = placed.rect.width + placed.rect.height
  radius = straying_that_costs(placed.cost) + 2 * (size + board.options().reach())
  Bounds {
    left: home.x - radius,
    top: home.y - radius,
    right: home.x + radius,
    bottom: home.y + radius,
  }
}

fn find_spots(board: Board, label: Size, limit: Size, avoids_labels: Bool) -> List<Spot> {
  claim every spot in result { spot.label == label }
  claim if result.is_empty() and limit > 0 { board.has_no_room(label) }

  tracks = tracks_of(board, label)
  var walks = Heap<Walk>(), spots = List<Spot>()
  for at, track in tracks {
    invariant every done in 0..at { has_walks(walks.items(), board, label, tracks, done) }

    step = track.cheapest_step
    walk = Walk { track: at, direction: 1, step, cost: track.base_cost(step) }
    walks.push(walk, goes_first)
    walks.push(Walk { ..walk, direction: -1 }, goes_first)
  }

  while spots.size < limit and walks.pop(goes_first) is some(walk) {
    invariant if spots.is_empty() {
      every at in 0..tracks.size { has_walks(walks.items(), board, label, tracks, at) }
    }

    track = tracks[walk.track]
    course = track.fit.course
    end = if walk.direction == 1 { course.last } else { course.first }
    rect = course.rect(walk.step)
    in_way = if avoids_labels {
      board.obstacle(label, rect)
    } else {
      board.roster.obstacle(label, rect)
    }

    if in_way is some(obstacle) {
      step = step_past(obstacle, course, walk.step, end) else continue
      walks.push(Walk { ..walk, step, cost: track.base_cost(step) }, goes_first)
      continue
    }

    // Both walks start at the cheapest step, and only one should report it.
    if spots.is_empty() or walk.direction == 1 or walk.step != track.cheapest_step {
      is_near_another_line = board.roster.has_other_line_near(label, rect)
      spots.push(Spot { label, placement: track.placement(walk.step, is_near_another_line) })
    }

    if walk.step != end {
      step = walk.step + walk.direction * min(track.fit.extent / 2 + 1, (end - walk.step).abs())
      walks.push(Walk { ..walk, step, cost: track.base_cost(step) }, goes_first)
    }
  }

  spots
}

fn tracks_of(board: Board, label: Size) -> List<Track> {
  claim label < board.placements.size and pass_every_spot(result, board, label)

  (roster, shape, gap) = (board.roster, board.shapes[label], board.options().gap)
  (route, part) = (roster.route(label), roster.part_of_route(label))
  aim = Aim.on(route, roster.label(label).role)
  tracks = tracks_beside(route, part, shape, gap, aim, keeps_flush(roster, label))
  proof spots_are_passed(tracks, board, label)
  tracks
}

fn goes_first(a: Walk, b: Walk) -> Bool {
  (a.cost, a.track, b.direction) < (b.cost, b.track, a.direction)
}

// The first step from `blocked` toward `end` that's clear of an obstacle. An obstacle is convex, so
// on a straight run the steps that it blocks are all together, and a search by halves finds where
// they stop. That makes a long line as quick as a short one.
fn step_past(obstacle: Obstacle, course: Course, blocked: Int, end: Int) -> Int? {
  spec is_hidden = hides(obstacle, course, blocked)

  claim if result is some(next) { lies_in(next, blocked, end) }
  claim every rect: Rect {
    step = course.step_of(rect)
    if is_hidden
        and course.is_at(step, rect)
        and lies_in(step, blocked, end)
        and not obstacle.covers(rect) {
      result is some(next) and lies_in(step, next, end)
    }
  }

  var inside = blocked, outside = course.straight_until(blocked, end)
  while obstacle.blocks(course.rect(outside)) {
    invariant lies_in(inside, blocked, end) and lies_in(outside, inside, end)

    proof hides_between(obstacle, course, blocked, outside)
    if outside == end { return none }
    (inside, outside) = (outside, course.straight_until(outside, end))
  }

  while (outside - inside).abs() > 1 {
    invariant lies_in(inside, blocked, end) and lies_in(outside, inside, end)
    invariant if is_hidden { hides(obstacle, course, inside) }

    middle = inside + (outside - inside) / 2
    if obstacle.blocks(course.rect(middle)) { inside = middle } else { outside = middle }
  }

  proof hides_between(obstacle, course, blocked, inside)
  outside
}
