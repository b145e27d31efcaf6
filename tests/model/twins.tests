// The model's twins and trunks, as README.md gives them. It calls none of the package's code.
import link_labels { Diagram, Label, Line, Point }
import ./plane { Dot, dots }

// What a rectangle is judged against. It has to be in the proper half for each of the labels.
pub data Setting { own: List<Dot>, others: List<List<Dot>>, labels: List<Label> }

pub fn alone(diagram: Diagram, at: Size) -> Setting {
  label = diagram.labels[at]
  Setting {
    own: dots(diagram.lines[label.line]),
    others: lines_without(diagram, [label]),
    labels: [label],
  }
}

// A label's set, in order. It's empty if the label has no twin.
pub fn set_of(diagram: Diagram, at: Size) -> List<Size> {
  var set = List<Size>()
  for other, label in diagram.labels {
    is_repeat = set.any(earlier => diagram.labels[earlier].line == label.line)
    if are_alike(diagram, diagram.labels[at], label) and not is_repeat { set.push(other) }
  }

  if set.size >= 2 and set.has(at) { set } else { [] }
}

// Walks all of a set's lines at once, for as long as they head the same way.
pub fn on_trunk(diagram: Diagram, at: Size) -> Setting? {
  labels = set_of(diagram, at).map(twin => diagram.labels[twin])
  var rests = labels.map(label => points_from_end(diagram, label))
  var trunk: List<Point> = [(try rests.first())[0]]
  while rests.all(rest => rest.size >= 2) and rests.all(rest => head_alike(rest, rests[0])) {
    here = rests[0][0]
    stops = rests.map(rest => rest[1])
    next = try stops.min_by(stop => (stop.x - here.x).abs() + (stop.y - here.y).abs())
    if head_alike(trunk.last_items(2), [here, next]) { _ = trunk.pop() }
    trunk.push(next)
    for edit rest in rests {
      rest[0] = next
      rest.dedup()
    }
  }

  branches = rests.filter(rest => rest.size >= 2).map(points => dots(Line { points }))
  Setting {
    own: dots(Line { points: trunk }),
    others: branches + lines_without(diagram, labels),
    labels,
  }
}

fn are_alike(diagram: Diagram, a: Label, b: Label) -> Bool {
  if a.mark is none or a.role == :middle { return false }
  if (a.mark, a.role, a.width, a.height) != (b.mark, b.role, b.width, b.height) { return false }
  (one, other) = (points_from_end(diagram, a), points_from_end(diagram, b))
  one[0] == other[0] and head_alike(one, other)
}

fn points_from_end(diagram: Diagram, label: Label) -> List<Point> {
  var points = diagram.lines[label.line].points
  if label.role == :end { points.reverse() }
  points.dedup()
  points
}

// Whether the first segments of two paths point exactly the same way.
fn head_alike(one: [Point], other: [Point]) -> Bool {
  [a, b, ..] = one else return false
  [c, d, ..] = other else return false
  (b.x - a.x) * (d.y - c.y) == (b.y - a.y) * (d.x - c.x)
    and (b.x - a.x).sign() == (d.x - c.x).sign()
    and (b.y - a.y).sign() == (d.y - c.y).sign()
}

fn lines_without(diagram: Diagram, labels: [Label]) -> List<List<Dot>> {
  var paths = List<List<Dot>>()
  for at, line in diagram.lines {
    if not labels.any(label => label.line == at) { paths.push(dots(line)) }
  }

  paths
}
