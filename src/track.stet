// What a spot costs a label. It pays for straying from the place that it's meant for, and each
// other fault is priced as the distance that it would stray to avoid it.
import ./board { Placement }
import ./course { courses_beside, covers_part }
import ./diagram { Role }
import ./fit { Aim, Fit }
import ./geometry { Length, Shape }
import ./roster { Roster }
import ./route { Route }

// What a unit of each costs. Overhang costs less than straying, so a label that can be where it's
// meant for doesn't slide away to avoid it.
const straying_cost = 4
const overhang_cost = 2

type Fault = near_another_line | sticking_out | on_other_side

// How far a label will stray to avoid a fault. This is README.md's table of straying, whose last
// row also allows for rounding.
fn worth_straying(fault: Fault, shape: Shape) -> Int {
  thickness = min(shape.width, shape.height)
  match fault {
    :near_another_line => 2 * thickness
    :sticking_out => thickness
    :on_other_side => 1  // This only settles ties.
  }
}

// The table's one exception. A label that's alone on a straight level or upright line pays for all
// of its overhang, so it strays farther to keep flush with its end. A middle label pays in the same
// way, but it sticks out least at the midpoint, and so has nothing to gain by straying.
pub fn keeps_flush(roster: Roster, label: Size) -> Bool {
  roster.trunk(label) is none
    and roster.scene.label_count(roster.label(label).line) == 1
    and roster.route(label).outline.corners is [start, end]
    and (start.x == end.x or start.y == end.y)
}

// No spot that's farther than this from a label's aim is as cheap.
pub fn straying_that_costs(cost: Int) -> Int { cost / straying_cost }

// How much of being out of line and sticking out a label pays for, on top of its distance. That's
// either all of it, or as much as straying some way farther would cost.
type Leeway = keeps_flush | up_to(Int)

// A course, with a price for each step.
pub type Track {
  pub readonly fit: Fit,
  pub readonly cheapest_step: Int,
  leeway: Leeway,
  least_cost: Int,
}

// `part` is the part of the line that the label has to be beside.
pub fn tracks_beside(
  route: Route,
  part: Role,
  shape: Shape,
  gap: Length,
  aim: Aim,
  is_flush: Bool,
) -> List<Track> {
  claim covers_part(result.map(track => track.fit.course), route, part, shape, gap)

  courses_beside(route, part, shape, gap).map(course => Track.new(Fit.of(course, aim), is_flush))
}

fn Track.new(fit: Fit, is_flush: Bool) -> Track {
  if is_flush { return Track.lined_up(fit, :keeps_flush) }

  // Beside a slanting leg, a wide label can be in line with an end and still be far from it. That
  // detour comes out of what it will stray, and if that's not enough it sticks out instead.
  allowed = worth_straying(:sticking_out, fit.course.shape)
  detour = fit.detour()
  if detour <= allowed { return Track.lined_up(fit, :up_to(allowed - detour)) }

  least_cost = (fit.distance(fit.nearest) + allowed) * straying_cost
  Track { fit, cheapest_step: fit.nearest, leeway: :up_to(0), least_cost }
}

fn Track.lined_up(fit: Fit, leeway: Leeway) -> Track {
  Track {
    fit,
    cheapest_step: fit.lined_up,
    leeway,
    least_cost: misfit_cost(fit, fit.lined_up, leeway),
  }
}

// The label at a step, with all that it costs there.
pub fn Track.placement(self, step: Int, is_near_another_line: Bool) -> Placement {
  course = @fit.course
  cost = @base_cost(step) + if is_near_another_line { @price_of(:near_another_line) } else { 0 }
  Placement { rect: course.rect(step), anchor: course.anchor(step), cost }
}

// What a step costs if no other line is near. A search can go by this without looking at the scene.
pub fn Track.base_cost(self, step: Int) -> Int {
  for_side = if @fit.is_usual_side { 0 } else { @price_of(:on_other_side) }
  max(@least_cost, misfit_cost(@fit, step, @leeway)) + for_side
}

fn Track.price_of(self, fault: Fault) -> Int {
  worth_straying(fault, @fit.course.shape) * straying_cost
}

// What a label pays for being away from its aim, and for sticking out.
fn misfit_cost(fit: Fit, step: Int, leeway: Leeway) -> Int {
  cost = fit.offset(step) * straying_cost + fit.overhang(step) * overhang_cost
  match leeway {
    :keeps_flush => cost
    :up_to(farther) => {
      distance = fit.distance(step)
      cost.clamp(distance * straying_cost, (distance + farther) * straying_cost)
    }
  }
}
