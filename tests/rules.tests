// Holds the package to the model, as a user sees it.
import link_labels {
  Corner, Diagram, Label, Layout, Line, Options, Outcome, Point, Rect, Role, place,
}
import random { Rng }
import /src/samples
import ./helpers/diagrams { walls_around }
import ./helpers/generators {
  Kind, Link, any_options, crowded_diagram, curve, generate, link_between_boxes, pocketed_diagram,
  recut, stroll, wandering_line,
}
import ./helpers/layouts { corner_of, drawn_for, without_keys }
import ./model/judge
import ./model/plane { Area, Dot, area_of, distance, dots, mix, whole }
import ./model/straying
import ./model/twins

test "a crowded diagram follows every rule" (seed: u32) {
  var rng = random.new(seed)
  (diagram, options) = generate(:crowded, edit rng)
  expect judge.fault(diagram, options, place(diagram, options)) is none
}

test "a diagram with trunks follows every rule" (seed: u32) {
  var rng = random.new(seed)
  (diagram, options) = generate(:forking, edit rng)
  expect judge.fault(diagram, options, place(diagram, options)) is none
}

test "a label is only keyed or reported when it has no free spot" (seed: u32) {
  expect_no_missed_spot(each(Kind.crowded, Kind.forking), seed)
}

test "no free spot is missed among labels that stay" (seed: u32) {
  expect_no_missed_spot(:edited, seed)
}

fn expect_no_missed_spot(kind: Kind, seed: u32) {
  var rng = random.new(seed)
  (diagram, options) = generate(kind, edit rng)
  layout = place(diagram, options)
  labels_only = without_keys(layout)
  for at, label in diagram.labels {
    if drawn_for(layout, at) is :placed(_) { continue }
    expect judge.missed_spot(diagram, options, labels_only, at, label.width, label.height) is none
  }

  key_width = judge.key_width(layout.legend.size + 1, options)
  for at in layout.unplaced {
    expect judge.missed_spot(diagram, options, layout, at, key_width, options.key_size) is none
  }
}

type Drawing = bends | tight_bends | coarse_curve | fine_curve | single_steps

test "a label finds the one spot that's left for it" (seed: u32, drawing: Drawing) {
  var rng = random.new(seed)
  line = match drawing {
    :bends => wandering_line(edit rng, 200)
    :tight_bends => wandering_line(edit rng, 12)
    :coarse_curve => curve(edit rng, 4 + rng.below(10))
    :fine_curve => curve(edit rng, 20 + rng.below(80))
    :single_steps => curve(edit rng, 400)
  }

  options = Options { ..any_options(edit rng), gap: [1, 3, 3, 10, 40, 100][rng.below(6)] }
  for _ in 0..10 {
    label = Label { line: 0, width: rng.below(70), height: rng.below(25) }
    (x, y) = (rng.below(400) - 130, rng.below(400) - 110)
    start = area_of(Rect { x, y, width: label.width, height: label.height })
    spot = judge.spot_toward(dots(line), start, options.gap) else continue
    diagram = Diagram {
      boxes: walls_around(spot.room, options.padding),
      lines: [line],
      labels: [label],
    }

    layout = place(diagram, options)
    expect layout.outcomes[0] is :placed(_) and judge.fault(diagram, options, layout) is none
  }
}

test "no label or key is moved off an end of a straight line, however it's cut" (seed: u32) {
  var rng = random.new(seed)
  (across, down) = [(3, 0), (-3, 0), (0, 3), (0, -3), (2, 2), (-3, 1), (1, -3)][rng.below(7)]
  steps = List.filled_by(2 + rng.below(40), at => Point { x: at * across, y: at * down })
  line = Line { points: recut(steps, edit rng) }
  path = dots(line)

  // The box covers most of the line, so there's far more room off its ends than beside it.
  inner = plane.hull_of(path).grown(-F64(rng.below(20)))
  box = Rect {
    x: whole(inner.left) - if across == 0 { 100 } else { 0 },
    y: whole(inner.top) - if down == 0 { 100 } else { 0 },
    width: if across == 0 { 200 } else { max(0, whole(inner.right - inner.left)) },
    height: if down == 0 { 200 } else { max(0, whole(inner.bottom - inner.top)) },
  }

  labels = crowded_diagram(edit rng).labels.map(label => Label { ..label, line: 0 })
  for outcome in place(
    Diagram { boxes: [box], lines: [line], labels },
    any_options(edit rng),
  ).outcomes {
    rect = judge.rect_of(outcome) else continue
    expect not judge.is_off_end(rect, path[0], path[path.size - 1])
  }
}

test "lines that look the same get the same layout" (seed: u32) { expect_cuts_are_ignored(seed) }

test "that holds where a label passes a slanting line with less than a unit to spare" {
  expect_cuts_are_ignored(each<u32>(4_117_377_610, 2857, 16_198))
}

// Cutting a slanting line can change how its halves are rounded, so there only middle labels count.
fn expect_cuts_are_ignored(seed: u32) {
  var rng = random.new(seed)
  var diagram = crowded_diagram(edit rng)
  for edit line in diagram.lines { line.points = stroll([line.points[0]], edit rng) }
  for edit label in diagram.labels {
    points = diagram.lines[label.line].points[..]
    is_square = every i in 1..points.size {
      points[i].x == points[i - 1].x or points[i].y == points[i - 1].y
    }

    if not is_square { label.role = :middle }
  }

  options = any_options(edit rng)
  lines = diagram.lines.map(line => Line { points: recut(line.points, edit rng) })
  expect place(Diagram { ..diagram, lines }, options) == place(diagram, options)
}

test "sizes and coordinates from the whole range follow every rule" (
  boxes: List<Rect>,
  paths: [(Point, Point, Point); 3],
  labels: List<Label>,
  options: Options,
) {
  diagram = Diagram {
    boxes,
    lines: paths.map(((a, b, c)) => Line { points: [a, b, c] }),
    labels: labels.map(label => Label { ..label, line: label.line.floor_mod(3) }),
  }

  expect judge.fault(diagram, options, place(diagram, options)) is none
}

test "trunks from the whole range follow every rule" (
  root: Point,
  fork: Point,
  tips: [Point; 3],
  texts: List<Label>,
  options: Options,
) {
  role = each(Role.start, Role.end)
  lines = tips.map(tip => {
    Line { points: if role == :start { [root, fork, tip] } else { [tip, fork, root] } }
  })

  labels = texts.flat_map(text => List.filled_by(3, line => Label { ..text, line, role, mark: 1 }))
  diagram = Diagram { lines, labels }
  expect judge.fault(diagram, options, place(diagram, options)) is none
}

test "a midpoint within a millionth of a tie follows every rule" {
  points = [Point { x: 0, y: 0 }, Point { x: -1, y: 0 }, Point { x: 0, y: -393_214 }]
  label = Label { line: 0, role: :start, width: 0, height: 196_605 }
  diagram = Diagram { lines: [Line { points }], labels: [label] }
  options = Options { gap: 1 }
  expect judge.fault(diagram, options, place(diagram, options)) is none
}
