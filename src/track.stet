// What it costs a label to be at each step of a course.
import ./board { Placement }
import ./course { Course, courses_beside, covers_part, whole }
import ./diagram { Role }
import ./geometry { Length, Shape }
import ./route { Route }

// What a unit of each fault costs. Overhang has to cost less than straying, or the cheapest step
// wouldn't be the one that's nearest to the ideal.
pub const straying_cost = 4  // A label is away from the place that it's meant for.
const overhang_cost = 2      // It sticks out past the end of its leg.
const other_side_cost = 4    // It's below or to the left. This is charged once, and settles ties.

pub type Track {
  pub readonly course: Course,
  pub readonly extent: Int,  // The label's size in the course's direction.
  overrun: Int,
  is_usual_side: Bool,
  ideal: Int,  // The step at which the label would be where it's meant for. It may be out of range.
}

// A trunk isn't halved, so all of it has tracks, as a line does for a middle label.
pub fn tracks_beside(
  route: Route,
  role: Role,
  shape: Shape,
  gap: Length,
  is_trunk: Bool = false,
) -> List<Track> {
  claim covers_part(
    result.map(track => track.course),
    route,
    if is_trunk { :middle } else { role },
    shape,
    gap,
  )

  courses = courses_beside(route, if is_trunk { :middle } else { role }, shape, gap)
  var starts = List<F64>(), length = 0.0
  for at in 0..route.outline.leg_count() {
    starts.push(length)
    length += route.outline.leg(at).length()
  }

  courses.map(course => Track.new(role, course, starts[course.leg], length))
}

// `start` is how far along the line the course's leg begins.
fn Track.new(role: Role, course: Course, start: F64, length: F64) -> Track {
  (heading, outward) = course.directions()
  across = heading.x * F64(course.shape.width)
  down = heading.y * F64(course.shape.height)
  extent = across.abs() + down.abs()

  // How far along the line the label's center belongs, and how far that's ahead of where it faces.
  wanted = match role {
    :start => extent / 2.0
    :middle => length / 2.0
    :end => length - extent / 2.0
  }

  lead = (sign(outward.x) * across + sign(outward.y) * down) / 2.0
  Track {
    course,
    extent: whole(extent),
    overrun: if course.is_slanting() { 0 } else { whole(extent) / 2 },
    is_usual_side: outward.y < 0.0 or outward.x == 1.0,
    ideal: course.step_at(wanted - lead - start),
  }
}

// Costs only rise from here, in both directions.
pub fn Track.cheapest_step(self) -> Int { @ideal.clamp(@course.first, @course.last) }

pub fn Track.cost(self, step: Int) -> Int {
  overhang = max(0, @overrun - step) + max(0, step + @overrun - @course.steps)
  straying = (step - @ideal).abs()
  straying * straying_cost + overhang * overhang_cost + Int(not @is_usual_side) * other_side_cost
}

pub fn Track.placement(self, step: Int) -> Placement {
  Placement { rect: @course.rect(step), anchor: @course.anchor(step), cost: @cost(step) }
}

fn sign(x: F64) -> F64 { F64(Int(x > 0.0) - Int(x < 0.0)) }
