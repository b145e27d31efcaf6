// Points, rectangles and segments, in whole units, with y growing downward. Every test here is
// exact, and the ranges are there so that its products fit in 128 bits.
part proofs/geometry, proofs/nearest, proofs/cuts

pub type Coordinate = Int where -100_000_000 <= it <= 100_000_000
pub type Length = Int where 0 <= it <= 100_000_000

// A rectangle has a wider range than a point, so that a label fits beside any line.
pub type Position = Int where -500_000_000 <= it <= 500_000_000

// A distance that's the sum of a few Lengths.
pub type Distance = Int where 0 <= it <= 500_000_000

pub const million = 1_000_000

pub data Point { x: Coordinate, y: Coordinate }

// x and y are the top left corner.
pub data Rect { x: Position, y: Position, width: Length, height: Length }

// The top left corner of a Rect, which may be out of a Point's range.
pub data Corner { x: Position, y: Position }

// The size of a label or a key.
pub data Shape { width: Length, height: Length }

pub data Segment { from: Point, to: Point }

// How far along a segment a point is.
pub data Fraction { part: Distance, whole: Distance } where part <= whole, whole > 0

// An area to search. Unlike a Rect, it includes its edges and can be any size.
pub data Bounds { left: Int, top: Int, right: Int, bottom: Int }

type Component = Int where -1_000_000_000 <= it <= 1_000_000_000
pub data Direction { x: Component, y: Component }

// An endless straight line through a point, at right angles to the direction that leads past it.
pub data Divider { point: Point, ahead: Direction }

pub fn Rect.right(self) -> Int { @x + @width }
pub fn Rect.bottom(self) -> Int { @y + @height }

internal fn Rect.shape(self) -> Shape { Shape { width: @width, height: @height } }

// Rectangles that only touch don't overlap.
pub fn Rect.overlaps(self, other: Rect) -> Bool { @crowds(other, 0) }

// Whether the rectangles are less than `padding` apart, both across and down.
internal fn Rect.crowds(self, other: Rect, padding: Length) -> Bool {
  @x < other.right() + padding
    and other.x < @right() + padding
    and @y < other.bottom() + padding
    and other.y < @bottom() + padding
}

internal fn Point.bounds(self) -> Bounds { Bounds { left: @x, top: @y, right: @x, bottom: @y } }

internal fn Rect.bounds(self, margin: Distance = 0) -> Bounds {
  Bounds {
    left: @x - margin,
    top: @y - margin,
    right: @right() + margin,
    bottom: @bottom() + margin,
  }
}

// Covers one of `count` equal pieces of the segment. Together these fit a slanting segment much
// more closely than one area could.
pub fn Segment.piece_bounds(self, piece: Distance, count: Distance) -> Bounds {
  require piece < count

  (left, right) = piece_span(@from.x, @to.x, piece, count)
  (top, bottom) = piece_span(@from.y, @to.y, piece, count)
  Bounds { left, top, right, bottom }
}

fn piece_span(from: Coordinate, to: Coordinate, piece: Distance, count: Distance) -> (Int, Int) {
  require piece < count

  (first, last) = ((to - from) * piece, (to - from) * (piece + 1))
  (from + min(first, last).floor_div(count), from + max(first, last).ceil_div(count))
}

pub fn Bounds.meets(self, other: Bounds) -> Bool {
  @left <= other.right and other.left <= @right and @top <= other.bottom and other.top <= @bottom
}

pub fn Bounds.joined(self, other: Bounds) -> Bounds {
  Bounds {
    left: min(@left, other.left),
    top: min(@top, other.top),
    right: max(@right, other.right),
    bottom: max(@bottom, other.bottom),
  }
}

// An area meets the result exactly when it meets both.
pub fn Bounds.shared_with(self, other: Bounds) -> Bounds {
  Bounds {
    left: max(@left, other.left),
    top: max(@top, other.top),
    right: min(@right, other.right),
    bottom: min(@bottom, other.bottom),
  }
}

pub fn Segment.length(self) -> F64 { F64(@to.x - @from.x).hypot(F64(@to.y - @from.y)) }

// The length in millionths of a unit, rounded down. Unlike floats, these add up exactly.
pub fn Segment.millionths(self) -> i128 {
  claim result == @true_length()

  (across, down) = (@to.x - @from.x, @to.y - @from.y)
  squared = i128(across * across + down * down) * million * million

  // The float is off by one at most.
  var root = i128((@length() * F64(million)).to_int(0, 1 << 49) else panic("a length is in range"))
  while root * root > squared { root -= 1 }
  while (root + 1) * (root + 1) <= squared { root += 1 }
  proof root_is_unique(root, squared)
  root
}

// Whether one point of the segment is less than `distance` from the rectangle.
pub fn Segment.is_near_at(self, at: Fraction, rect: Rect, distance: Distance) -> Bool {
  claim if result { @comes_within(rect, distance) } by {
    near_point_is_enough(self, Share { part: at.part, whole: at.whole }, rect, distance)
  }

  // Everything is multiplied by at.whole, so that it stays a whole number.
  x = @from.x * at.whole + (@to.x - @from.x) * at.part
  y = @from.y * at.whole + (@to.y - @from.y) * at.part
  across = i128(max(0, max(rect.x * at.whole - x, x - rect.right() * at.whole)))
  down = i128(max(0, max(rect.y * at.whole - y, y - rect.bottom() * at.whole)))
  limit = i128(distance * at.whole)
  across * across + down * down < limit * limit
}

// Whether every point of the segment is at least `distance` from the rectangle, which is solid. The
// shortest way between the two leaves the segment either at an end or at a right angle, so there
// are only four directions to try.
pub fn Segment.keeps_away(self, rect: Rect, distance: Distance) -> Bool {
  claim result == not @comes_within(rect, distance)

  across = Direction { x: @to.y - @from.y, y: @from.x - @to.x }
  proof four_directions_are_enough(self, rect, distance)
  distance == 0
    or is_beyond(self, rect, distance, direction_to(rect, @from))
    or is_beyond(self, rect, distance, direction_to(rect, @to))
    or is_beyond(self, rect, distance, across)
    or is_beyond(self, rect, distance, Direction { x: -across.x, y: -across.y })
}

// From the nearest point of the rectangle.
fn direction_to(rect: Rect, point: Point) -> Direction {
  Direction {
    x: point.x - point.x.clamp(rect.x, rect.right()),
    y: point.y - point.y.clamp(rect.y, rect.bottom()),
  }
}

// Whether all of the segment lies at least `distance` past the rectangle, in one direction.
fn is_beyond(segment: Segment, rect: Rect, distance: Distance, direction: Direction) -> Bool {
  claim if result { not segment.comes_within(rect, distance) }

  corner_x = if direction.x > 0 { rect.right() } else { rect.x }
  corner_y = if direction.y > 0 { rect.bottom() } else { rect.y }

  // This is the gap, multiplied by the direction's length.
  gap = min(
    direction.x * (segment.from.x - corner_x) + direction.y * (segment.from.y - corner_y),
    direction.x * (segment.to.x - corner_x) + direction.y * (segment.to.y - corner_y),
  )

  proof gap_keeps_away(segment, rect, distance, direction.x, direction.y, corner_x, corner_y, gap)
  squared_length = direction.x * direction.x + direction.y * direction.y
  gap > 0 and i128(gap) * gap >= i128(distance * distance) * squared_length
}

// Whether some of an area is past the divider. Touching it doesn't count.
pub fn Divider.is_passed_by(self, area: Bounds) -> Bool {
  x = if @ahead.x > 0 { area.right } else { area.left }
  y = if @ahead.y > 0 { area.bottom } else { area.top }
  @ahead.x * (x - @point.x) + @ahead.y * (y - @point.y) > 0
}

// Whether a rectangle passes through this one as it slides across, or down, from one place to
// another.
pub spec fn Rect.is_between(self, a: Rect, b: Rect) -> Bool {
  a.shape() == @shape()
    and b.shape() == @shape()
    and (a.x == b.x or a.y == b.y)
    and min(a.x, b.x) <= @x <= max(a.x, b.x)
    and min(a.y, b.y) <= @y <= max(a.y, b.y)
}

// What the claims mean by a length. It's in millionths of a unit.
pub spec fn Segment.true_length(self) -> Int {
  claim result >= 0 and (result == 0) == (@from == @to)

  (across, down) = (@to.x - @from.x, @to.y - @from.y)
  square_root((across * across + down * down) * 1_000_000_000_000)
}

spec fn square_root(n: Int) -> Int {
  claim result >= 0 and (n < 0 or result * result <= n < (result + 1) * (result + 1))

  if n <= 0 { return 0 }
  odd = 2 * square_root(n / 4) + 1
  if odd * odd <= n { odd } else { odd - 1 }
}

// What the claims mean by "near". A Share picks a point of a segment, as finely as you like.
pub spec data Share { part: Int, whole: Int }

// Whether any point of the segment is less than `distance` from the rectangle.
pub spec fn Segment.comes_within(self, rect: Rect, distance: Int) -> Bool {
  opaque
  any share: Share { is_near(self, share, rect, distance) }
}

pub spec fn is_near(segment: Segment, share: Share, rect: Rect, distance: Int) -> Bool {
  across = shortfall(segment.from.x, segment.to.x, share, rect.x, rect.x + rect.width)
  down = shortfall(segment.from.y, segment.to.y, share, rect.y, rect.y + rect.height)
  limit = distance * share.whole
  0 <= share.part <= share.whole and limit > 0 and across * across + down * down < limit * limit
}

// On one axis, how far a point of from..to is outside low..high, multiplied by share.whole.
pub spec fn shortfall(from: Int, to: Int, share: Share, low: Int, high: Int) -> Int {
  point = from * share.whole + (to - from) * share.part
  max(0, max(low * share.whole - point, point - high * share.whole))
}
