// Tests of the model in tests/model/, which would pass any layout if it noticed nothing.
import link_labels { Coordinate, Diagram, Label, Layout, Options, Outcome, Rect, place }
import /src/samples { line }
import ./helpers/diagrams { walls_around }
import ./model/judge
import ./model/plane { area_of }

test "the model notices each kind of fault" {
  lines = [0, 30].map(y => line([(0, y), (200, y)]))
  label = Label { line: 0, role: :start, width: 20, height: 20 }
  diagram = Diagram {
    boxes: [Rect { x: 50, y: -30, width: 5, height: 20 }],
    lines,
    labels: [label, label],
  }

  (x, y, expected) = each(
    (40, -23, "covers a box"),
    (5, -23, "covers another"),
    (70, -40, "isn't beside its line"),
    (70, 3, "is too near another line"),
    (85, -23, "is in the wrong half"),
    (75, -23, "is in the wrong half"),
  )

  var layout = place(diagram)
  layout.outcomes[0] = :placed(Rect { x, y, width: 20, height: 20 })
  layout.outcomes[1] = :placed(Rect { x: 0, y: -23, width: 20, height: 20 })
  expect judge.fault(diagram, Options {}, layout) == "label 0 {expected}"
}

test "the model notices each kind of fault on a trunk" {
  paths: List<List<(Coordinate, Coordinate)>> = [
    [(0, 0), (100, 0), (100, -20)],
    [(0, 0), (100, 0), (100, 900)],
    [(0, 0), (9, 0), (9, 0)],
  ]
  lines = paths.map(path => line(path))
  labels = [0, 1].map(at => Label { line: at, role: :start, width: 10, height: 10, mark: 1 })
  (x, second, expected) = each<(Int, Outcome, Text?)>(
    (30, :shared(0), none),
    (30, :shared(1), "label 0 leaves out a twin"),
    (10, :shared(0), "label 0 is too near another line"),
    (85, :shared(0), "label 0 is too near another line"),
    (60, :shared(0), "label 0 is in the wrong half"),
  )

  outcomes: List<Outcome> = [:placed(Rect { x, y: 3, width: 10, height: 10 }), second]
  layout = Layout { outcomes, legend: [], unplaced: [] }
  expect judge.fault(Diagram { lines, labels }, Options {}, layout) == expected
}

test "the model notices a label that's clear of the other half, but reaches past the midpoint" {
  (width, expected) = each<(Int, Text?)>((100, none), (101, "label 0 reaches past the midpoint"))
  diagram = Diagram {
    lines: [line([(0, 0), (200, 40)])],
    labels: [Label { line: 0, role: :start, width, height: 13 }],
  }

  outcomes: List<Outcome> = [:placed(Rect { x: 4, y: -16, width, height: 13 })]
  expect judge.fault(diagram, Options {}, Layout { outcomes, legend: [], unplaced: [] }) == expected
}

test "the model finds a missed spot of each kind, and none off the end of a line" {
  (corners, room, is_spot) = each<(List<(Coordinate, Coordinate)>, (Int, Int, Int), Bool)>(
    ([(0, 0), (100, 0)], (30, -13, 0), true),              // Beside a level segment.
    ([(0, 0), (100, 0), (100, 50)], (100, -13, 0), true),  // Past a bend.
    ([(0, 50), (50, 0), (100, 50)], (30, -13, 0), true),   // Across the tip of one.
    ([(0, 0), (100, 0), (100, 50)], (102, -12, 2), true),  // Around one.
    ([(0, 0), (100, 100)], (52, 38, 2), true),             // Beside a slanting segment.
    ([(0, 0), (100, 0)], (80, -13, 0), true),              // Half of it is past the end.
    ([(0, 0), (100, 0)], (81, -13, 0), false),
    ([(0, 0), (100, 0)], (103, -5, 2), false),
    ([(0, 0), (95, 0), (100, 0)], (81, -13, 0), false),  // Going straight on isn't a bend.
    ([(0, 0), (100, 0), (95, 0)], (81, -13, 0), true),   // Doubling back is.
  )

  (x, y, spare) = room
  diagram = Diagram {
    boxes: walls_around(area_of(Rect { x, y, width: 40, height: 10 }), 2 + spare),
    lines: [line(corners)],
    labels: [Label { line: 0, width: 40, height: 10 }],
  }

  reported = Layout { outcomes: [:unplaced], legend: [], unplaced: [0] }
  expect (judge.missed_spot(diagram, Options {}, reported, 0, 40, 10) is not none) == is_spot
}
