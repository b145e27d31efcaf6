// Measures how well each step of a course suits a label. These are all distances, and
// src/track.stet puts a price on them.
import ./course { Course, Vector, whole }
import ./diagram { Role }
import ./outline { Outline }
import ./route { Route }

// The point that a label is meant for. A middle label is centered on it, and a start or end label
// begins or stops there.
pub data Aim { point: Vector, role: Role }

pub fn Aim.on(route: Route, role: Role) -> Aim {
  point = if role == :middle { halfway_along(route.outline) } else { Vector.to(route.home(role)) }
  Aim { point, role }
}

// Unlike the midpoint that divides the halves, this isn't rounded.
fn halfway_along(outline: Outline) -> Vector {
  var left = 0.0
  for at in 0..outline.leg_count() { left += outline.leg(at).length() / 2.0 }
  for at in 0..outline.leg_count() {
    leg = outline.leg(at)
    length = leg.length()
    if left <= length {
      heading = Vector {
        x: F64(leg.to.x - leg.from.x) / length,
        y: F64(leg.to.y - leg.from.y) / length,
      }

      return Vector { x: F64(leg.from.x) + heading.x * left, y: F64(leg.from.y) + heading.y * left }
    }

    left -= length
  }

  Vector.to(outline.corners[0])  // The line has no length.
}

// One course, as it lies against a label's aim.
pub type Fit {
  pub readonly course: Course,
  pub readonly extent: Int,          // The label's size in the course's direction.
  pub readonly is_usual_side: Bool,  // Whether it's above the line, or to the right of it.
  pub readonly lined_up: Int,        // The course's nearest step to `ideal`.
  pub readonly nearest: Int,         // The step with the least `distance`.
  aim: Aim,
  ideal: Int,    // The step at which the label is in line with its aim. It may be out of range.
  aside: F64,    // How far to one side the aim is then.
  overrun: Int,  // How far the label sticks out past the end of the leg at the leg's last step.
}

pub fn Fit.of(course: Course, aim: Aim) -> Fit {
  (heading, outward) = course.directions()
  (width, height) = (F64(course.shape.width), F64(course.shape.height))
  extent = heading.x.abs() * width + heading.y.abs() * height
  depth = outward.x.abs() * width + outward.y.abs() * height

  // How far the label's center is ahead of the point that it faces, and where that center belongs.
  lead = (sign(outward.x) * heading.x * width + sign(outward.y) * heading.y * height) / 2.0
  (along, out) = course.bearings_of(aim.point)
  wanted = match aim.role {
    :start => along + extent / 2.0
    :middle => along
    :end => along - extent / 2.0
  }

  ideal = course.step_at(wanted - lead)
  nearest = if aim.role == :middle {
    ideal
  } else {
    // The label's nearest point is on its diagonal, as far out from the line as the end is.
    share = if depth > 0.0 { ((out - F64(course.gap)) / depth).clamp(0.0, 1.0) } else { 0.0 }
    course.step_at(along - 2.0 * lead * share)
  }

  Fit {
    course,
    extent: whole(extent),
    is_usual_side: outward.y < 0.0 or outward.x == 1.0,
    lined_up: ideal.clamp(course.first, course.last),
    nearest: nearest.clamp(course.first, course.last),
    aim,
    ideal,
    aside: out - out.clamp(0.0, F64(course.gap) + depth / 2.0),
    overrun: if course.is_slanting() { 0 } else { whole(extent) / 2 },
  }
}

// How far the label is from being in line with its aim.
pub fn Fit.offset(self, step: Int) -> Int { length_of(F64(step - @ideal), @aside) }

// How far it sticks out past the ends of its leg.
pub fn Fit.overhang(self, step: Int) -> Int {
  max(0, @overrun - step) + max(0, step + @overrun - @course.steps)
}

// How far a reader would say that it is from its aim. A middle label is judged by its center, and a
// start or end label by its nearest point, not counting the gap and its rounding.
pub fn Fit.distance(self, step: Int) -> Int {
  if @aim.role == :middle { return @offset(step) }
  (rect, point) = (@course.rect(step), @aim.point)
  across = point.x - point.x.clamp(F64(rect.x), F64(rect.right()))
  down = point.y - point.y.clamp(F64(rect.y), F64(rect.bottom()))
  max(0, length_of(across, down) - @course.gap - 2)
}

// How much farther from its aim the label is when it's lined up than it need be.
pub fn Fit.detour(self) -> Int {
  if @lined_up == @nearest { 0 } else { max(0, @distance(@lined_up) - @distance(@nearest)) }
}

fn length_of(x: F64, y: F64) -> Int { whole((x * x + y * y).sqrt().round()) }

fn sign(x: F64) -> F64 { F64(Int(x > 0.0) - Int(x < 0.0)) }
