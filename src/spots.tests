import ./diagram { Diagram, Line, Options }
import ./geometry { Length, Rect }
import ./samples { label, line, rect, twin }
import ./scene { Scene }

// The spots for a middle label of the first line.
fn spots_among(boxes: [Rect], lines: [Line], limit: Size) -> List<Spot> {
  scene = Scene.new(Diagram { boxes, lines, labels: [label(0)] }, Options {})
  free_spots(Board.new(scene), 0, limit)
}

fn corners(spots: [Spot]) -> List<(Int, Int)> {
  spots.map(spot => (Int(spot.placement.rect.x), Int(spot.placement.rect.y)))
}

test "spots spread out from the ideal place, on both sides" {
  expect corners(spots_among([], [line([(0, 0), (200, 0)])], 5))
    == [(80, -13), (80, 3), (101, -13), (59, -13), (101, 3)]
}

test "no spot is between two lines that are close together" {
  spots = spots_among([], [line([(0, 0), (200, 0)]), line([(0, -20), (200, -20)])], 100)
  expect spots.size == 11 and spots.all(spot => spot.placement.rect.y == 3)
}

test "a spot that's only just clear of another line costs more" {
  spots = spots_among([], [line([(0, 0), (200, 0)]), line([(0, -25), (200, -25)])], 2)
  expect corners(spots) == [(80, -13), (80, 3)]
    and spots[0].placement.cost > spots[1].placement.cost
}

test "the one exact fit is found on a very long line" {
  boxes = [
    rect(-100_000_100, -50, 100_000_000, 100),
    rect(-100, -50, 77_000_100, 100),
    rect(77_000_044, -50, 100_000_000, 100),
  ]

  spots = spots_among(boxes, [line([(-100_000_000, 0), (100_000_000, 0)])], 100)
  expect corners(spots) == [(77_000_002, -13), (77_000_002, 3)]
}

test "a line that's drawn over another has no spots" {
  long = line([(-100_000_000, -99_999_999), (100_000_000, 33_333_333)])
  expect spots_among([], [long, long], 100).is_empty()
}

// The spots for the stand-in of two start labels, which are on the first two lines.
fn trunk_spots(lines: [Line]) -> List<Spot> {
  scene = Scene.new(Diagram { lines, labels: [twin(0), twin(1)] }, Options {})
  free_spots(Board.new(scene), 2, 100)
}

// Two lines that fork at (100, 0), and go up and down.
fn tee(up: Length, down: Length) -> List<Line> {
  [line([(0, 0), (100, 0), (100, -up)]), line([(0, 0), (100, 0), (100, down)])]
}

fn lefts_above(spots: [Spot]) -> List<Int> {
  corners(spots).filter(corner => corner.1 == -16).map(corner => corner.0).sorted()
}

test "a trunk has spots past its own midpoint, until the branches are too near" {
  expect lefts_above(trunk_spots(tee(500, 500))) == [-14, 0, 15, 30, 45, 60]
}

test "a trunk only has spots in the proper half of its shortest line" {
  expect lefts_above(trunk_spots(each(tee(10, 500), tee(500, 10)))) == [-14, 0, 15]
}

test "a trunk has no spots where a line outside the set runs along it" {
  expect lefts_above(trunk_spots(tee(500, 500) + [line([(0, 0), (40, 0)])])) == [49]
}

test "a spot on a trunk costs more if it's only just clear of a branch or another line" {
  lines = each<List<Line>>(tee(500, 500) + [line([(0, -28), (50, -28)])], [
    line([(0, 0), (100, 0), (100, -28), (-500, -28)]),
    line([(0, 0), (500, 0)]),
  ])

  spots = trunk_spots(lines)
  expect corners(spots[..2]) == [(0, -16), (0, 3)]
    and spots[0].placement.cost > spots[1].placement.cost
}
