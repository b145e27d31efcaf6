import ./samples

test "a line is halved by its length, and not by its bends" {
  route = Route.of(samples.line([(0, 0), (10, 0), (10, 10), (110, 10)]))
  midpoint = Point { x: 50, y: 10 }
  expect route.length == 120_000_000 and route.midpoint == Midpoint { segment: 2, point: midpoint }
  expect route.wrong_half(:start) == [Segment { from: midpoint, to: Point { x: 110, y: 10 } }]
  expect route.wrong_half(:end).map(segment => segment.to.x) == [10, 10, 50]
  expect route.wrong_half(:middle).is_empty()
}

test "a line of no length has a point for each half" {
  route = Route.of(samples.line([(4, 5), (4, 5), (4, 5)]))
  expect route.second_half == [route.segments[0]] and route.length == 0
}

test "a midpoint between two whole points rounds up, wherever the line is" {
  expect Route.of(samples.line([(0, 0), (71, 0)])).home(:middle) == Point { x: 36, y: 0 }
  expect Route.of(samples.line([(0, 0), (-71, -3)])).home(:middle) == Point { x: -35, y: -1 }
}

test "a line's length may be more than 64 bits hold" {
  route =
    Route.of(samples.line(List.filled_by(50_002, at => (at % 2 * 200_000_000 - 100_000_000, 7))))
  expect route.length > Int.max_value() and route.home(:middle) == Point { x: 0, y: 7 }
}

test "the halves join up, and are as long as each other" (
  first: Point,
  second: Point,
  rest: List<Point>,
) {
  line = Line { points: [first, second] + rest }
  route = Route.of(line)
  halves = route.first_half + route.second_half
  expect halves[0].from == first and halves.last()?.to == line.points.last()
  expect every i in 1..halves.size { halves[i - 1].to == halves[i].from }

  var difference = 0.0
  for segment in route.first_half { difference += segment.length() }
  for segment in route.second_half { difference -= segment.length() }
  expect difference.abs() <= 1.42  // Rounding moves the midpoint by up to 0.71.
}
