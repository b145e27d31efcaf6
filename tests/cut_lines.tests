// A point where a line goes straight on makes no difference.
import link_labels { Coordinate, Diagram, Key, Label, Line, Point, Rect, Role, place }
import random
import /src/samples { label, line, rect }
import ./helpers/generators { any_options, crowded_diagram, recut, stroll }
import ./model/judge
import ./model/plane { dots, whole }

test "a point where a line goes straight on doesn't let a label slide off its end" {
  (role, box, x, key) = each<(Role, Int, Int, Int)>((:start, 10, 5, -4), (:end, -10, 195, 192))
  points = each<List<(Coordinate, Coordinate)>>([], [(x, 0)], [(x, 0), (x, 0), (x, 0)])
  layout = place(Diagram {
    boxes: [rect(box, -50, 200, 100)],
    lines: [line([(0, 0)] + points + [(200, 0)])],
    labels: [label(0, role)],
  })

  expect layout.outcomes == [:keyed(Key { number: 1, rect: rect(key, -15, 12, 12) })]
}

test "no label or key is moved off an end of a straight line, however it's cut" (seed: u32) {
  var rng = random.new(seed)
  (across, down) = [(3, 0), (-3, 0), (0, 3), (0, -3), (2, 2), (-3, 1), (1, -3)][rng.below(7)]
  steps = List.filled_by(2 + rng.below(40), at => Point { x: at * across, y: at * down })
  line = Line { points: recut(steps, edit rng) }
  path = dots(line)

  // The box covers most of the line, so there's far more room off its ends than beside it.
  inner = plane.hull_of(path).grown(-F64(rng.below(20)))
  box = Rect {
    x: whole(inner.left) - if across == 0 { 100 } else { 0 },
    y: whole(inner.top) - if down == 0 { 100 } else { 0 },
    width: if across == 0 { 200 } else { max(0, whole(inner.right - inner.left)) },
    height: if down == 0 { 200 } else { max(0, whole(inner.bottom - inner.top)) },
  }

  labels = crowded_diagram(edit rng).labels.map(label => Label { ..label, line: 0 })
  for outcome in place(
    Diagram { boxes: [box], lines: [line], labels },
    any_options(edit rng),
  ).outcomes {
    rect = judge.rect_of(outcome) else continue
    expect not judge.is_off_end(rect, path[0], path[path.size - 1])
  }
}

test "lines that look the same get the same layout" (seed: u32) { expect_cuts_are_ignored(seed) }

test "cuts change nothing where a label passes a slanting line with less than a unit to spare" {
  expect_cuts_are_ignored(each<u32>(4_117_377_610, 2857, 16_198))
}

// Cutting a slanting line can change how its halves are rounded, so there only middle labels count.
fn expect_cuts_are_ignored(seed: u32) {
  var rng = random.new(seed)
  var diagram = crowded_diagram(edit rng)
  for edit line in diagram.lines { line.points = stroll([line.points[0]], edit rng) }
  for edit label in diagram.labels {
    points = diagram.lines[label.line].points[..]
    is_square = every i in 1..points.size {
      points[i].x == points[i - 1].x or points[i].y == points[i - 1].y
    }

    if not is_square { label.role = :middle }
  }

  options = any_options(edit rng)
  lines = diagram.lines.map(line => Line { points: recut(line.points, edit rng) })
  expect place(Diagram { ..diagram, lines }, options) == place(diagram, options)
}
