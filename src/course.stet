// The positions that a label takes as it slides along its line, at the gap from it.
import ./diagram { Role }
import ./geometry { Distance, Fraction, Length, Point, Position, Rect, Shape }
import ./route { Route }
import ./scene { Anchor }

// More than floats can be off by beside a slanting segment, at the largest coordinates.
const float_error = 1e-6

pub data Vector { x: F64, y: F64 }

type Sign = Int where -1 <= it <= 1

// Up, down, left or right.
data Way { x: Sign, y: Sign } where (x == 0) != (y == 0)

const ways = [Way { x: 0, y: -1 }, Way { x: 1, y: 0 }, Way { x: 0, y: 1 }, Way { x: -1, y: 0 }]

// The label faces a level or upright segment, or a bend, with a side. This needs no rounding.
data Square { heading: Way, outward: Way }

// It faces a slanting segment with a corner.
data Slant { heading: Vector, outward: Vector, step_size: Vector }

type Motion = square(Square) | slant(Slant)

// One side of a segment, or of the bend at its start. Step 0 is beside `origin`, the segment's
// first point, and step `steps` beside its last. A bend has no length. Each step is at most a unit
// long.
pub type Course {
  pub readonly first: Int,
  pub readonly last: Int,
  pub readonly steps: Distance,
  pub readonly segment: Size,
  pub readonly shape: Shape,
  origin: Point,
  gap: Length,
  motion: Motion,
}

// Every course in the label's part of the line.
pub fn courses_beside(route: Route, role: Role, shape: Shape, gap: Length) -> List<Course> {
  from = if role == :end { route.midpoint.segment } else { 0 }
  to = if role == :start { route.midpoint.segment + 1 } else { route.segments.size }
  var courses = List<Course>()
  for at in from..to {
    if at > from and route.is_bend(at) { add_bend(edit courses, route, at, shape, gap) }
    add_sides(edit courses, route, at, shape, gap)
  }

  courses
}

fn add_sides(edit courses: List<Course>, route: Route, at: Size, shape: Shape, gap: Length) {
  segment = route.segments[at]
  (across, down) = (segment.to.x - segment.from.x, segment.to.y - segment.from.y)
  if across == 0 and down == 0 { return }
  for side in [1, -1] {
    if across != 0 and down != 0 {
      courses.push(Course.slanting(route, at, F64(side), shape, gap))
    } else {
      heading = Way { x: across.sign(), y: down.sign() }
      square = Square { heading, outward: Way { x: heading.y * side, y: -heading.x * side } }
      courses.push(Course.square(route, at, across.abs() + down.abs(), square, shape, gap))
    }
  }
}

// A label can lie across the tip of a bend, wherever both of its arms slant away.
fn add_bend(edit courses: List<Course>, route: Route, at: Size, shape: Shape, gap: Length) {
  (before, tip, after) =
    (route.segments[at - 1].from, route.segments[at].from, route.segments[at].to)
  for outward in ways {
    if not falls_away(tip, before, outward) or not falls_away(tip, after, outward) { continue }
    heading = Way { x: -outward.y, y: outward.x }
    forward = if heading.lead(before, after) < 0 { heading.reversed() } else { heading }
    courses.push(Course.square(route, at, 0, Square { heading: forward, outward }, shape, gap))
  }
}

// An arm that doesn't either is in the label's way, or has a course of its own past the tip.
fn falls_away(tip: Point, end: Point, outward: Way) -> Bool {
  outward.lead(tip, end) < 0 or end == tip
}

fn Course.square(
  route: Route,
  at: Size,
  steps: Distance,
  square: Square,
  shape: Shape,
  gap: Length,
) -> Course {
  // At a bend, a label may slide on until just its corner is beside the line.
  size = if square.heading.x == 0 { shape.height } else { shape.width }
  behind = if square.heading.x + square.heading.y > 0 { size / 2 } else { size - size / 2 }
  Course {
    first: if route.is_bend(at) { behind - size } else { 0 },
    last: steps + if steps == 0 or route.is_bend(at + 1) { behind } else { 0 },
    steps,
    segment: at,
    shape,
    origin: route.segments[at].from,
    gap,
    motion: :square(square),
  }
}

fn Course.slanting(route: Route, at: Size, side: F64, shape: Shape, gap: Length) -> Course {
  segment = route.segments[at]
  (across, down) = (F64(segment.to.x - segment.from.x), F64(segment.to.y - segment.from.y))
  length = segment.length()
  steps = whole(length.ceil())
  heading = Vector { x: across / length, y: down / length }
  slant = Slant {
    heading,
    outward: Vector { x: heading.y * side, y: -heading.x * side },
    step_size: Vector { x: across / F64(steps), y: down / F64(steps) },
  }

  Course {
    first: 0,
    last: steps,
    steps,
    segment: at,
    shape,
    origin: segment.from,
    gap,
    motion: :slant(slant),
  }
}

pub fn Course.rect(self, step: Int) -> Rect {
  (width, height) = (@shape.width, @shape.height)
  match @motion {
    :square(square) => Rect {
      x: exact_edge(@origin.x + square.heading.x * step, square.outward.x, @gap, width),
      y: exact_edge(@origin.y + square.heading.y * step, square.outward.y, @gap, height),
      width,
      height,
    }
    :slant(slant) => {
      x = F64(@origin.x) + slant.step_size.x * F64(step)
      y = F64(@origin.y) + slant.step_size.y * F64(step)
      Rect {
        x: rounded_edge(x, slant.outward.x, @gap, width),
        y: rounded_edge(y, slant.outward.y, @gap, height),
        width,
        height,
      }
    }
  }
}

pub fn Course.anchor(self, step: Int) -> Anchor {
  Anchor { segment: @segment, at: Fraction { part: step.clamp(0, @steps), whole: max(@steps, 1) } }
}

// The direction that the label slides in, and the one that leads away from the line.
pub fn Course.directions(self) -> (Vector, Vector) {
  match @motion {
    :square(square) => (square.heading.vector(), square.outward.vector())
    :slant(slant) => (slant.heading, slant.outward)
  }
}

pub fn Course.is_slanting(self) -> Bool { @motion is :slant(_) }

// On one axis, where a label begins if it faces a point of the line. Along the line, it's centered.
fn exact_edge(faced: Int, outward: Sign, gap: Length, size: Length) -> Position {
  match outward {
    1 => faced + gap
    -1 => faced - gap - size
    else => faced - size / 2
  }
}

// The same for a corner. It's rounded away from the line, so that the gap is never too small.
fn rounded_edge(faced: F64, outward: F64, gap: Length, size: Length) -> Position {
  corner = faced + outward * (F64(gap) + float_error)
  if outward > 0.0 { whole(corner.ceil()) } else { whole(corner.floor()) - size }
}

// How much farther this way one point is than another.
fn Way.lead(self, from: Point, to: Point) -> Int { @x * (to.x - from.x) + @y * (to.y - from.y) }

fn Way.reversed(self) -> Way { Way { x: -@x, y: -@y } }

fn Way.vector(self) -> Vector { Vector { x: F64(@x), y: F64(@y) } }

pub fn whole(x: F64) -> Int { x.to_int() else panic("a line's measurements are finite") }
