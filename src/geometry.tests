type Small = Int where -12 <= it <= 12
type Short = Int where 0 <= it <= 8

fn segment(x1: Coordinate, y1: Coordinate, x2: Coordinate, y2: Coordinate) -> Segment {
  Segment { from: Point { x: x1, y: y1 }, to: Point { x: x2, y: y2 } }
}

const square = Rect { x: 0, y: 0, width: 10, height: 10 }

test "rectangles that touch don't overlap, but they crowd each other" {
  beside = Rect { ..square, x: 10 }
  expect not square.overlaps(beside) and square.crowds(beside, 1)
  expect square.overlaps(Rect { ..square, x: 9, y: -9 })
  expect not square.crowds(Rect { ..square, y: 13 }, 3)
}

test "a segment keeps away by its exact distance, and no more" {
  (line, distance) = each(
    (segment(-50, 13, 50, 13), 3),  // It runs past a side.
    (segment(5, -4, 5, -40), 4),    // It points at a side.
    (segment(13, 14, 13, 14), 5),   // It's a single point, off a corner.
    (segment(5, 20, 21, 8), 5),     // It slants past a corner.
    (segment(-20, 5, 20, 6), 0),    // It runs through.
    (segment(4, 4, 6, 6), 0),       // It's inside.
  )

  expect line.keeps_away(square, distance) and not line.keeps_away(square, distance + 1)
}

test "a point between whole coordinates is measured exactly" {
  line = segment(0, 12, 1, 13)
  halfway = Fraction { part: 1, whole: 2 }
  expect line.is_near_at(halfway, square, 3) and not line.is_near_at(halfway, square, 2)
  expect not line.is_near_at(Fraction { part: 2, whole: 2 }, square, 3)
}

test "the largest coordinates are still exact" {
  diagonal = segment(-100_000_000, -75_000_000, 100_000_000, 75_000_000)
  rect = Rect { x: 500_000_000, y: -500_000_000, width: 100_000_000, height: 100_000_000 }
  expect diagonal.keeps_away(rect, 500_000_000)

  beside = Rect { x: 80_000_003, y: 59_999_986, width: 10, height: 10 }
  expect diagonal.keeps_away(beside, 5) and not diagonal.keeps_away(beside, 6)
}

test "distances agree with walking along the segment" (
  ends: [Small; 4],
  width: Short,
  height: Short,
  distance: Short,
) {
  var least = F64.infinity()
  for step in 0..=400 {
    x = F64(ends[0]) + F64((ends[2] - ends[0]) * step) / 400.0
    y = F64(ends[1]) + F64((ends[3] - ends[1]) * step) / 400.0
    least = min(least, (x - x.clamp(0.0, F64(width))).hypot(y - y.clamp(0.0, F64(height))))
  }

  // A step is under 0.1 long, so the walk passes within 0.05 of the nearest point.
  rect = Rect { x: 0, y: 0, width, height }
  if segment(ends[0], ends[1], ends[2], ends[3]).keeps_away(rect, distance) {
    expect least >= F64(distance) - 1e-9
  } else {
    expect least < F64(distance) + 0.05
  }
}

test "a length is rounded down to a millionth" {
  expect segment(0, 0, 3, -4).millionths() == 5_000_000
  expect segment(0, 0, 1, 1).millionths() == 1_414_213
  expect segment(-100_000_000, -100_000_000, 100_000_000, 100_000_000).millionths()
    == 282_842_712_474_619
}
