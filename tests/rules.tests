// Whatever the diagram, the model finds no fault in its layout.
import link_labels { Diagram, Label, Line, Options, Point, Rect, Role, place }
import random
import ./helpers/generators { generate }
import ./model/judge

test "a crowded diagram follows every rule" (seed: u32) {
  var rng = random.new(seed)
  (diagram, options) = generate(:crowded, edit rng)
  expect judge.fault(diagram, options, place(diagram, options)) is none
}

test "a diagram with trunks follows every rule" (seed: u32) {
  var rng = random.new(seed)
  (diagram, options) = generate(:forking, edit rng)
  expect judge.fault(diagram, options, place(diagram, options)) is none
}

test "sizes and coordinates from the whole range follow every rule" (
  boxes: List<Rect>,
  paths: [(Point, Point, Point); 3],
  labels: List<Label>,
  options: Options,
) {
  diagram = Diagram {
    boxes,
    lines: paths.map(((a, b, c)) => Line { points: [a, b, c] }),
    labels: labels.map(label => Label { ..label, line: label.line.floor_mod(3) }),
  }

  expect judge.fault(diagram, options, place(diagram, options)) is none
}

test "trunks from the whole range follow every rule" (
  root: Point,
  fork: Point,
  tips: [Point; 3],
  texts: List<Label>,
  options: Options,
) {
  role = each(Role.start, Role.end)
  lines = tips.map(tip => {
    Line { points: if role == :start { [root, fork, tip] } else { [tip, fork, root] } }
  })

  labels = texts.flat_map(text => List.filled_by(3, line => Label { ..text, line, role, mark: 1 }))
  diagram = Diagram { lines, labels }
  expect judge.fault(diagram, options, place(diagram, options)) is none
}

test "a midpoint within a millionth of a tie follows every rule" {
  points = [Point { x: 0, y: 0 }, Point { x: -1, y: 0 }, Point { x: 0, y: -393_214 }]
  label = Label { line: 0, role: :start, width: 0, height: 196_605 }
  diagram = Diagram { lines: [Line { points }], labels: [label] }
  options = Options { gap: 1 }
  expect judge.fault(diagram, options, place(diagram, options)) is none
}
