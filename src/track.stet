// The positions that a label takes as it slides along one side of one segment, and what each costs.
import ./board { Placement }
import ./diagram { Role }
import ./geometry { Distance, Fraction, Length, Point, Position, Rect, Shape, million }
import ./route { Route }
import ./scene { Anchor }

// What a unit of each fault costs. Overhang has to cost less than straying, or the cheapest step
// wouldn't be the one that's nearest to the ideal.
pub const straying_cost = 4  // A label is away from the place that it's meant for.
const overhang_cost = 2      // It sticks out past the end of its segment.
const other_side_cost = 4    // It's below or to the left. This is charged once, and settles ties.

// More than floats can be off by beside a slanting segment, at the largest coordinates.
const float_error = 1e-6

data Vector { x: F64, y: F64 }

// Step 0 is beside the segment's first point and step `steps` beside its last, and each is at most
// a unit long. A label faces a level or upright segment with the middle of a side, and a slanting
// one with a corner.
pub type Track {
  pub readonly first: Int,
  pub readonly last: Int,
  pub readonly extent: Int,  // The label's size in the segment's direction.
  overrun: Int,
  segment: Size,
  origin: Point,
  steps: Distance,
  step_size: Vector,
  outward: Vector,
  gap: F64,
  shape: Shape,
  ideal: Int,  // The step at which the label would be where it's meant for. It may be out of range.
}

// Both sides of every segment that has some of its length in the label's part of the line.
pub fn tracks_beside(route: Route, role: Role, shape: Shape, gap: Length) -> List<Track> {
  var tracks = List<Track>()
  for at, segment in route.segments {
    is_in_part = match role {
      :start => at <= route.midpoint.segment
      :middle => true
      :end => at >= route.midpoint.segment
    }

    if segment.from == segment.to or not is_in_part { continue }
    for side in [1.0, -1.0] { tracks.push(Track.new(route, at, side, role, shape, gap)) }
  }

  tracks
}

fn Track.new(route: Route, at: Size, side: F64, role: Role, shape: Shape, gap: Length) -> Track {
  segment = route.segments[at]
  span = Vector { x: F64(segment.to.x - segment.from.x), y: F64(segment.to.y - segment.from.y) }
  length = segment.length()
  steps = whole(length.ceil())
  heading = Vector { x: span.x / length, y: span.y / length }
  outward = Vector { x: heading.y * side, y: -heading.x * side }
  across = heading.x * F64(shape.width)
  down = heading.y * F64(shape.height)
  extent = across.abs() + down.abs()

  // How far along the line the label's center belongs, and how far that's ahead of where it faces.
  wanted = match role {
    :start => extent / 2.0
    :middle => in_units(route.length) / 2.0
    :end => in_units(route.length) - extent / 2.0
  }

  lead = (sign(outward.x) * across + sign(outward.y) * down) / 2.0

  // At a bend, a label may slide on until just its corner is beside the segment.
  is_slanting = span.x != 0.0 and span.y != 0.0
  overrun = if is_slanting { 0 } else { whole(extent) / 2 }
  Track {
    first: if route.starts[at] > 0 { -overrun } else { 0 },
    last: steps + if route.starts[at] + segment.millionths() < route.length { overrun } else { 0 },
    extent: whole(extent),
    overrun,
    segment: at,
    origin: segment.from,
    steps,
    step_size: Vector { x: span.x / F64(steps), y: span.y / F64(steps) },
    outward,
    gap: F64(gap) + if is_slanting { float_error } else { 0.0 },
    shape,
    ideal: whole(((wanted - lead - in_units(route.starts[at])) * F64(steps) / length).round()),
  }
}

// Costs only rise from here, in both directions.
pub fn Track.cheapest_step(self) -> Int { @ideal.clamp(@first, @last) }

pub fn Track.cost(self, step: Int) -> Int {
  overhang = max(0, @overrun - step) + max(0, step + @overrun - @steps)
  is_usual_side = @outward.y < 0.0 or @outward.x == 1.0
  straying = (step - @ideal).abs()
  straying * straying_cost + overhang * overhang_cost + Int(not is_usual_side) * other_side_cost
}

pub fn Track.rect(self, step: Int) -> Rect {
  x = F64(@origin.x) + @step_size.x * F64(step) + @outward.x * @gap
  y = F64(@origin.y) + @step_size.y * F64(step) + @outward.y * @gap
  Rect {
    x: low_edge(x, @outward.x, @shape.width),
    y: low_edge(y, @outward.y, @shape.height),
    width: @shape.width,
    height: @shape.height,
  }
}

pub fn Track.placement(self, step: Int) -> Placement {
  at = Fraction { part: step.clamp(0, @steps), whole: @steps }
  Placement { rect: @rect(step), anchor: Anchor { segment: @segment, at }, cost: @cost(step) }
}

// On one axis, where a label begins if it faces the line from `facing`. It's rounded away from the
// line, so that the gap is never too small.
fn low_edge(facing: F64, outward: F64, size: Length) -> Position {
  if outward > 0.0 {
    whole(facing.ceil())
  } else if outward < 0.0 {
    whole(facing.floor()) - size
  } else {
    whole(facing) - size / 2
  }
}

fn in_units(millionths: i128) -> F64 { F64(millionths) / F64(million) }

fn sign(x: F64) -> F64 { F64(Int(x > 0.0) - Int(x < 0.0)) }

fn whole(x: F64) -> Int { x.to_int() else panic("a line's measurements are finite") }
