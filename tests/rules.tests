// Holds the package to the model, as a user sees it.
import link_labels { Diagram, Label, Line, Options, Point, Rect, Role, place }
import random { Rng }
import ./model

// A small, crowded diagram. Its lines bend, slant, cross, double back and repeat points.
fn crowded_diagram(edit rng: Rng) -> Diagram {
  boxes = List.filled_by(rng.below(6), _ => {
    Rect { x: rng.below(200), y: rng.below(200), width: rng.below(60), height: rng.below(40) }
  })

  lines = List.filled_by(1 + rng.below(6), _ => wandering_line(edit rng))
  labels = List.filled_by(rng.below(14), _ => {
    role = Role.all[rng.below(3)]
    Label { line: rng.below(lines.size), role, width: rng.below(70), height: rng.below(25) }
  })

  Diagram { boxes, lines, labels }
}

fn wandering_line(edit rng: Rng) -> Line {
  var point = Point { x: rng.below(200), y: rng.below(200) }
  var points: List<Point> = [point]
  for _ in 0..=rng.below(4) {
    kind = rng.below(10)
    if kind < 6 { point.x = rng.below(200) }
    if 3 <= kind < 9 { point.y = rng.below(200) }
    points.push(point)
  }

  Line { points }
}

fn any_options(edit rng: Rng) -> Options {
  Options {
    gap: 1 + rng.below(5),
    clearance: rng.below(6),
    padding: rng.below(4),
    key_size: rng.below(16),
  }
}

test "a crowded diagram follows every rule" (seed: u32) {
  var rng = random.new(seed)
  diagram = crowded_diagram(edit rng)
  options = any_options(edit rng)
  expect model.fault(diagram, options, place(diagram, options)) is none
}

test "a label is only keyed or reported when it has no free spot" (seed: u32) {
  var rng = random.new(seed)
  diagram = crowded_diagram(edit rng)
  options = any_options(edit rng)
  layout = place(diagram, options)

  // Keys are no excuse for a label, since they're placed last.
  var without_keys = copy layout
  for at in layout.legend { without_keys.outcomes[at] = :unplaced }
  for at in layout.legend + layout.unplaced {
    label = diagram.labels[at]
    expect model.missed_spot(diagram, options, without_keys, at, label.width, label.height) is none
  }

  key_width = model.key_width(layout.legend.size + 1, options)
  for at in layout.unplaced {
    expect model.missed_spot(diagram, options, layout, at, key_width, options.key_size) is none
  }
}

test "no label moves or loses its place for a key" (seed: u32) {
  var rng = random.new(seed)
  diagram = crowded_diagram(edit rng)
  with_keys = place(diagram, Options { key_size: 4 })
  for at, outcome in place(diagram, Options { key_size: 1_000_000 }).outcomes {
    if outcome is :placed(_) or with_keys.outcomes[at] is :placed(_) {
      expect with_keys.outcomes[at] == outcome
    }
  }
}

test "sizes and coordinates from the whole range follow every rule" (
  boxes: List<Rect>,
  paths: [(Point, Point, Point); 3],
  labels: List<Label>,
  options: Options,
) {
  diagram = Diagram {
    boxes,
    lines: paths.map(((a, b, c)) => Line { points: [a, b, c] }),
    labels: labels.map(label => Label { ..label, line: label.line.floor_mod(3) }),
  }

  expect model.fault(diagram, options, place(diagram, options)) is none
}

test "a midpoint within a millionth of a tie follows every rule" {
  points = [Point { x: 0, y: 0 }, Point { x: -1, y: 0 }, Point { x: 0, y: -393_214 }]
  label = Label { line: 0, role: :start, width: 0, height: 196_605 }
  diagram = Diagram { lines: [Line { points }], labels: [label] }
  options = Options { gap: 1 }
  expect model.fault(diagram, options, place(diagram, options)) is none
}

test "the model notices each kind of fault" {
  lines = [0, 30].map(y => Line { points: [Point { x: 0, y }, Point { x: 200, y }] })
  label = Label { line: 0, role: :start, width: 20, height: 20 }
  diagram = Diagram {
    boxes: [Rect { x: 50, y: -30, width: 5, height: 20 }],
    lines,
    labels: [label, label],
  }

  (x, y, expected) = each(
    (40, -23, "covers a box"),
    (5, -23, "covers another"),
    (70, -40, "isn't beside its line"),
    (70, 3, "is too near another line"),
    (85, -23, "is in the wrong half"),
    (75, -23, "is in the wrong half"),
  )

  var layout = place(diagram)
  layout.outcomes[0] = :placed(Rect { x, y, width: 20, height: 20 })
  layout.outcomes[1] = :placed(Rect { x: 0, y: -23, width: 20, height: 20 })
  expect model.fault(diagram, Options {}, layout) == "label 0 {expected}"
}
