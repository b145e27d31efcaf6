// What it costs a label to be at each step of a course.
import ./board { Placement }
import ./course { Course, Vector, courses_beside, covers_part, whole }
import ./diagram { Role }
import ./geometry { Length, Shape }
import ./outline { Outline }
import ./route { Route }

// What a unit of each fault costs. Overhang costs less than straying, so a label that can be where
// it's meant for doesn't slide away to avoid it.
pub const straying_cost = 4  // A label is away from the place that it's meant for.
const overhang_cost = 2      // It sticks out past the end of its leg.
const other_side_cost = 4    // It's below or to the left. This is charged once, and settles ties.

// The point that a label is meant for. A middle label is centered on it, and a start or end label
// begins or stops there. `leeway` is the most that the label pays for sticking out, if there's a
// limit.
data Aim { point: Vector, role: Role, leeway: Int? }

pub type Track {
  pub readonly course: Course,
  pub readonly extent: Int,  // The label's size in the course's direction.
  aim: Aim,
  overrun: Int,
  is_usual_side: Bool,
  ideal: Int,  // The step at which the label is in line with its aim. It may be out of range.
  aside: F64,  // How far to one side the aim is then.
  cheapest: Int,
  least_cost: Int,
}

// A trunk isn't halved, so all of it has tracks, as a line does for a middle label. A label is
// alone if its line has no other.
pub fn tracks_beside(
  route: Route,
  role: Role,
  shape: Shape,
  gap: Length,
  is_trunk: Bool = false,
  is_alone: Bool = false,
) -> List<Track> {
  claim covers_part(
    result.map(track => track.course),
    route,
    if is_trunk { :middle } else { role },
    shape,
    gap,
  )

  point = if role == :middle { halfway_along(route.outline) } else { Vector.to(route.home(role)) }

  // Alone beside a level or upright line, a label goes any distance so as not to stick out.
  is_plain =
    is_alone and route.outline.corners is [start, end] and (start.x == end.x or start.y == end.y)
  leeway = if is_plain { none } else { some(min(shape.width, shape.height) * straying_cost) }

  courses = courses_beside(route, if is_trunk { :middle } else { role }, shape, gap)
  courses.map(course => Track.new(course, Aim { point, role, leeway }))
}

// Unlike the midpoint that divides the halves, this isn't rounded.
fn halfway_along(outline: Outline) -> Vector {
  var left = 0.0
  for at in 0..outline.leg_count() { left += outline.leg(at).length() / 2.0 }
  for at in 0..outline.leg_count() {
    leg = outline.leg(at)
    length = leg.length()
    if left <= length {
      heading = Vector {
        x: F64(leg.to.x - leg.from.x) / length,
        y: F64(leg.to.y - leg.from.y) / length,
      }

      return Vector { x: F64(leg.from.x) + heading.x * left, y: F64(leg.from.y) + heading.y * left }
    }

    left -= length
  }

  Vector.to(outline.corners[0])  // The line has no length.
}

fn Track.new(course: Course, aim: Aim) -> Track {
  (heading, outward) = course.directions()
  (width, height) = (F64(course.shape.width), F64(course.shape.height))
  extent = heading.x.abs() * width + heading.y.abs() * height
  depth = outward.x.abs() * width + outward.y.abs() * height

  // How far the label's center is ahead of the point that it faces, and where that center belongs.
  lead = (sign(outward.x) * heading.x * width + sign(outward.y) * heading.y * height) / 2.0
  (along, out) = course.bearings_of(aim.point)
  wanted = match aim.role {
    :start => along + extent / 2.0
    :middle => along
    :end => along - extent / 2.0
  }

  ideal = course.step_at(wanted - lead)
  var track = Track {
    course,
    extent: whole(extent),
    aim,
    overrun: if course.is_slanting() { 0 } else { whole(extent) / 2 },
    is_usual_side: outward.y < 0.0 or outward.x == 1.0,
    ideal,
    aside: out - out.clamp(0.0, F64(course.gap) + depth / 2.0),
    cheapest: ideal.clamp(course.first, course.last),
    least_cost: 0,
  }

  if aim.role != :middle {
    // The label's nearest point is on its diagonal, as far out from the line as the end is.
    share = if depth > 0.0 { ((out - F64(course.gap)) / depth).clamp(0.0, 1.0) } else { 0.0 }
    track.keep_near(course.step_at(along - 2.0 * lead * share).clamp(course.first, course.last))
  }

  track.least_cost = max(track.least_cost, track.fit_cost(track.cheapest))
  track
}

// Beside a slanting leg, a wide label can be in line with an end and still be far from it. Getting
// there from the nearest step comes out of the leeway, and if that's not enough it sticks out
// instead.
fn Track.keep_near(edit self, nearest: Int) {
  leeway = @aim.leeway else return
  spent = max(0, @distance_cost(@cheapest) - @distance_cost(nearest))
  @aim.leeway = max(0, leeway - spent)
  if spent > leeway {
    (@cheapest, @least_cost) = (nearest, @distance_cost(nearest) + leeway)
  }
}

// No step costs less.
pub fn Track.cheapest_step(self) -> Int { @cheapest }

pub fn Track.cost(self, step: Int) -> Int {
  max(@least_cost, @fit_cost(step)) + Int(not @is_usual_side) * other_side_cost
}

fn Track.fit_cost(self, step: Int) -> Int {
  overhang = max(0, @overrun - step) + max(0, step + @overrun - @course.steps)
  straying = length_of(F64(step - @ideal), @aside) * straying_cost
  cost = straying + overhang * overhang_cost
  leeway = @aim.leeway else return cost

  // A reader judges a middle label by its center, and a start or end label by its nearest point.
  least = if @aim.role == :middle { straying } else { @distance_cost(step) }
  cost.clamp(least, least + leeway)
}

// This is for how far the label's nearest point is from its aim, beyond the gap and its rounding.
fn Track.distance_cost(self, step: Int) -> Int {
  (rect, point) = (@course.rect(step), @aim.point)
  across = point.x - point.x.clamp(F64(rect.x), F64(rect.right()))
  down = point.y - point.y.clamp(F64(rect.y), F64(rect.bottom()))
  max(0, length_of(across, down) - @course.gap - 2) * straying_cost
}

pub fn Track.placement(self, step: Int) -> Placement {
  Placement { rect: @course.rect(step), anchor: @course.anchor(step), cost: @cost(step) }
}

fn length_of(x: F64, y: F64) -> Int { whole((x * x + y * y).sqrt().round()) }

fn sign(x: F64) -> F64 { F64(Int(x > 0.0) - Int(x < 0.0)) }
