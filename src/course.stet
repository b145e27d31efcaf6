// The positions that a label takes as it slides along its line, at the gap from it.
part proofs/course

import ./diagram { Diagram, Label, Options, Role }
import ./geometry { Distance, Fraction, Length, Point, Position, Rect, Segment, Shape, Share }
import ./outline { Outline, has_bend, has_segment, leg_is_on_line }
import ./route { Route }
import ./rules
import ./scene { Anchor }

// More than floats can be off by beside a slanting leg, at the largest coordinates.
const float_error = 1e-6

pub data Vector { x: F64, y: F64 }

type Sign = Int where -1 <= it <= 1

// Up, down, left or right.
data Way { x: Sign, y: Sign } where (x == 0) != (y == 0)

const ways = [Way { x: 0, y: -1 }, Way { x: 1, y: 0 }, Way { x: 0, y: 1 }, Way { x: -1, y: 0 }]

// The label faces a level or upright leg, or a bend, with a side. This needs no rounding.
data Square { heading: Way, outward: Way } where (heading.x == 0) != (outward.x == 0)

// It faces a slanting leg with a corner.
data Slant { heading: Vector, outward: Vector, step_size: Vector }

// It swings around the outside of a bend with a corner, through a quarter of a circle.
data Swing { from: Way, to: Way }

type Motion = square(Square) | slant(Slant) | swing(Swing)

// One side of a leg, or of the bend at its start, which is `origin`. Beside a leg, step 0
// is at its first point and step `steps` at its last. Each step is at most a unit long.
pub type Course {
  pub readonly first: Int,
  pub readonly last: Int,
  pub readonly steps: Distance,
  pub readonly leg: Size,
  pub readonly shape: Shape,
  pub readonly gap: Length,
  origin: Point,
  motion: Motion,
}

// Every course in the label's part of the line.
pub fn courses_beside(route: Route, role: Role, shape: Shape, gap: Length) -> List<Course> {
  claim covers_part(result, route, role, shape, gap)

  (from, to) = route.legs_for(role)
  var courses = List<Course>()
  for at in from..to {
    if at > from {
      add_tip(edit courses, route.outline, at, shape, gap)
      add_swings(edit courses, route.outline, at, shape, gap)
    }

    add_sides(edit courses, route.outline, at, shape, gap)
  }

  courses
}

fn add_sides(edit courses: List<Course>, outline: Outline, at: Size, shape: Shape, gap: Length) {
  claim extends(courses, old courses) and covers_leg(courses, outline, at, shape, gap)

  leg = outline.leg(at)
  (across, down) = (leg.to.x - leg.from.x, leg.to.y - leg.from.y)
  if across != 0 and down != 0 {
    courses.push(Course.slanting(outline, at, 1.0, shape, gap))
    courses.push(Course.slanting(outline, at, -1.0, shape, gap))
    return
  }

  heading = Way { x: across.sign(), y: down.sign() }
  steps = across.abs() + down.abs()
  right = heading.turned()
  courses.push(
    Course.square(outline, at, steps, Square { heading, outward: right.reversed() }, shape, gap)
  )
  courses.push(Course.square(outline, at, steps, Square { heading, outward: right }, shape, gap))
}

// A label can lie across the tip of a bend, wherever both of its arms slant away.
fn add_tip(edit courses: List<Course>, outline: Outline, at: Size, shape: Shape, gap: Length) {
  claim extends(courses, old courses) and covers_tip(courses, outline, at, shape, gap)

  (before, tip, after) = (outline.corners[at - 1], outline.corners[at], outline.corners[at + 1])
  for outward in ways {
    // An arm that doesn't is in the label's way, or has a course of its own past the tip.
    if outward.lead(tip, before) >= 0 or outward.lead(tip, after) >= 0 { continue }
    heading = outward.turned()
    forward = if heading.lead(before, after) < 0 { heading.reversed() } else { heading }
    courses.push(Course.square(outline, at, 0, Square { heading: forward, outward }, shape, gap))
  }
}

// The swings join up the other courses. A finely flattened curve has few spots without them.
fn add_swings(edit courses: List<Course>, outline: Outline, at: Size, shape: Shape, gap: Length) {
  claim extends(courses, old courses)

  (before, tip, after) = (outline.corners[at - 1], outline.corners[at], outline.corners[at + 1])
  steps = 2 * gap
  for way in ways {
    is_forward = way.turned().lead(before, after) >= way.lead(before, after)
    swing = if is_forward {
      Swing { from: way, to: way.turned() }
    } else {
      Swing { from: way.turned(), to: way }
    }

    // Keep the steps at which the label leans away from both arms.
    var first = 1, last = steps - 1
    for end in [before, after] {
      (early, late) = (swing.from.lead(tip, end), swing.to.lead(tip, end))
      if early < late {
        last = min(last, (-early * steps - 1).floor_div(late - early))
      } else if early > late {
        first = max(first, (early * steps + 1).ceil_div(early - late))
      } else if early > 0 {
        last = 0
      }
    }

    if first > last { continue }
    courses.push(Course {
      first,
      last,
      steps,
      leg: at,
      shape,
      origin: tip,
      gap,
      motion: :swing(swing),
    })
  }
}

fn Course.square(
  outline: Outline,
  at: Size,
  steps: Distance,
  square: Square,
  shape: Shape,
  gap: Length,
) -> Course {
  // The label's middle is beside the leg, or else some of it is beside a bend at either end.
  size = if square.heading.x == 0 { shape.height } else { shape.width }
  behind = if square.heading.x + square.heading.y > 0 { size / 2 } else { size - size / 2 }
  var first = 0, last: Int = steps
  if outline.is_bend(at) { (first, last) = (behind - size, max(last, behind)) }
  if outline.is_bend(at + 1) {
    (first, last) = (min(first, steps + behind - size), steps + behind)
  }

  Course {
    first,
    last,
    steps,
    leg: at,
    shape,
    origin: outline.corners[at],
    gap,
    motion: :square(square),
  }
}

fn Course.slanting(outline: Outline, at: Size, side: F64, shape: Shape, gap: Length) -> Course {
  leg = outline.leg(at)
  (across, down) = (F64(leg.to.x - leg.from.x), F64(leg.to.y - leg.from.y))
  length = leg.length()
  steps = whole(length.ceil())
  heading = Vector { x: across / length, y: down / length }
  slant = Slant {
    heading,
    outward: Vector { x: heading.y * side, y: -heading.x * side },
    step_size: Vector { x: across / F64(steps), y: down / F64(steps) },
  }

  Course {
    first: 0,
    last: steps,
    steps,
    leg: at,
    shape,
    origin: leg.from,
    gap,
    motion: :slant(slant),
  }
}

pub fn Course.rect(self, step: Int) -> Rect {
  claim if @is_square() { @is_at(step, result) }

  match @motion {
    :square(square) => Rect {
      x: exact_edge(@origin.x + square.heading.x * step, square.outward.x, @gap, @shape.width),
      y: exact_edge(@origin.y + square.heading.y * step, square.outward.y, @gap, @shape.height),
      width: @shape.width,
      height: @shape.height,
    }
    :slant(slant) => @rounded_rect(slant.step_size.times(F64(step)), slant.outward)
    :swing(swing) => @rounded_rect(Vector { x: 0.0, y: 0.0 }, blend(swing, @steps - step, step))
  }
}

// The label faces the point at `offset` from the origin with a corner.
fn Course.rounded_rect(self, offset: Vector, outward: Vector) -> Rect {
  Rect {
    x: rounded_edge(F64(@origin.x) + offset.x, outward.x, @gap, @shape.width),
    y: rounded_edge(F64(@origin.y) + offset.y, outward.y, @gap, @shape.height),
    width: @shape.width,
    height: @shape.height,
  }
}

pub fn Course.anchor(self, step: Int) -> Anchor {
  part = if @motion is :swing(_) { 0 } else { step.clamp(0, @steps) }
  Anchor { leg: @leg, at: Fraction { part, whole: max(@steps, 1) } }
}

// The direction that the label slides in, and the one that leads away from the line. A swing's are
// those at its middle.
pub fn Course.directions(self) -> (Vector, Vector) {
  match @motion {
    :square(square) => (square.heading.vector(), square.outward.vector())
    :slant(slant) => (slant.heading, slant.outward)
    :swing(swing) => (blend(swing, -1, 1), blend(swing, 1, 1))
  }
}

// How far a point is from the origin in each of those directions.
pub fn Course.bearings_of(self, point: Vector) -> (F64, F64) {
  (heading, outward) = @directions()
  (x, y) = (point.x - F64(@origin.x), point.y - F64(@origin.y))
  (heading.x * x + heading.y * y, outward.x * x + outward.y * y)
}

pub fn Course.is_slanting(self) -> Bool { @motion is :slant(_) }

// The step at which the label has gone some way past the origin.
pub fn Course.step_at(self, distance: F64) -> Int {
  step = match @motion {
    :square(_) => distance
    :slant(slant) => distance / slant.step_size.x.hypot(slant.step_size.y)
    :swing(_) => distance + F64(@steps / 2)
  }

  whole(step.round())
}

// The farthest step toward `end` that the label reaches in a straight line. A piece of a swing is
// straight to within an 8,000th of the gap.
pub fn Course.straight_until(self, step: Int, end: Int) -> Int {
  piece = max(1, @steps / 64)
  if @motion is :swing(_) { end.clamp(step - piece, step + piece) } else { end }
}

// A direction between a swing's two ways, which are weighted by `early` and `late`.
fn blend(swing: Swing, early: Int, late: Int) -> Vector {
  x = F64(swing.from.x * early + swing.to.x * late)
  y = F64(swing.from.y * early + swing.to.y * late)
  Vector { x, y }.times(1.0 / x.hypot(y))
}

pub fn Vector.to(point: Point) -> Vector { Vector { x: F64(point.x), y: F64(point.y) } }

fn Vector.times(self, factor: F64) -> Vector { Vector { x: @x * factor, y: @y * factor } }

// On one axis, where a label begins if it faces a point of the line. Along the line, it's centered.
fn exact_edge(faced: Int, outward: Sign, gap: Length, size: Length) -> Position {
  match outward {
    1 => faced + gap
    -1 => faced - gap - size
    else => faced - size / 2
  }
}

// The same for a corner. It's rounded away from the line, so that the gap is never too small.
fn rounded_edge(faced: F64, outward: F64, gap: Length, size: Length) -> Position {
  corner = faced + outward * (F64(gap) + float_error)
  if outward > 0.0 { whole(corner.ceil()) } else { whole(corner.floor()) - size }
}

// How much farther this way one point is than another.
fn Way.lead(self, from: Point, to: Point) -> Int { @x * (to.x - from.x) + @y * (to.y - from.y) }

fn Way.turned(self) -> Way { Way { x: -@y, y: @x } }

fn Way.reversed(self) -> Way { Way { x: -@x, y: -@y } }

fn Way.vector(self) -> Vector { Vector { x: F64(@x), y: F64(@y) } }

pub fn whole(x: F64) -> Int { x.to_int() else panic("a line's measurements are finite") }

// Whether some course that needs no rounding has a step at a rectangle.
pub spec fn have_step_at(courses: [Course], rect: Rect) -> Bool {
  any course in courses { course.passes(rect) }
}

pub spec fn Course.passes(self, rect: Rect) -> Bool {
  @first <= @step_of(rect) <= @last and @is_at(@step_of(rect), rect)
}

pub spec fn Course.is_square(self) -> Bool { @motion is :square(_) }

pub spec fn Course.is_at(self, step: Int, rect: Rect) -> Bool {
  @motion is :square(square)
    and rect.shape() == @shape
    and step == @step_of(rect)
    and is_out_from(rect, @origin, square.outward, @gap)
}

// The step at which a label's middle is level with a rectangle's.
pub spec fn Course.step_of(self, rect: Rect) -> Int {
  :square(square) = @motion else return 0
  (across, down) = (rect.x + rect.width / 2 - @origin.x, rect.y + rect.height / 2 - @origin.y)
  match (square.heading.x, square.heading.y) {
    (1, _) => across
    (-1, _) => -across
    (_, 1) => down
    else => -down
  }
}

spec fn is_out_from(rect: Rect, point: Point, outward: Way, gap: Int) -> Bool {
  match (outward.x, outward.y) {
    (1, _) => rect.x == point.x + gap
    (-1, _) => rect.x + rect.width == point.x - gap
    (_, 1) => rect.y == point.y + gap
    else => rect.y + rect.height == point.y - gap
  }
}
