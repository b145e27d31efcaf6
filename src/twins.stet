// Finds the sets of labels that read the same, and whose lines share a trunk.
import ./diagram { Diagram, Label, Line, Role }
import ./fork { Fork }
import ./geometry { Point, Shape }

// `labels` has the indexes of two or more twins, in order. The trunk runs the same way as their
// lines.
pub data TwinSet { labels: List<Size>, fork: Fork }

// All that twins have in common. The heading is in its lowest terms.
data Likeness { role: Role, mark: Int, shape: Shape, root: Point, heading: (Int, Int) }

pub fn sets_of(diagram: Diagram) -> List<TwinSet> {
  var groups = Map<Likeness, List<Size>>(), seen = Set<(Int, Likeness)>()
  for at, label in diagram.labels {
    likeness = likeness_of(label, diagram.lines[label.line]) else continue
    is_first_on_line = seen.add((label.line, likeness))
    if is_first_on_line { groups.get_or_insert(likeness, []).push(at) }
  }

  groups.values().filter(labels => labels.size >= 2).map(labels => TwinSet {
    labels,
    fork: fork_of(labels.map(at => diagram.labels[at]), diagram.lines),
  })
}

// It's none for a label that can have no twin.
fn likeness_of(label: Label, line: Line) -> Likeness? {
  mark = try label.mark
  if label.role == :middle { return none }

  points = seen_from(label.role, line).points
  root = points[0]
  next = try points.first_where(point => point != root)
  (across, down) = (next.x - root.x, next.y - root.y)
  steps = across.gcd(down)
  Likeness {
    role: label.role,
    mark,
    shape: label.shape(),
    root,
    heading: (across / steps, down / steps),
  }
}

fn fork_of(twins: [Label], lines: [Line]) -> Fork {
  role = twins[0].role
  fork = Fork.of(twins.map(twin => seen_from(role, lines[twin.line])))
  Fork { ..fork, trunk: seen_from(role, fork.trunk) }
}

// An end label looks back along its line.
fn seen_from(role: Role, line: Line) -> Line {
  if role == :end { Line { points: line.points.reversed() } } else { line }
}

pub spec fn TwinSet.has(self, label: Int) -> Bool {
  any twin in @labels { twin == label }
}
