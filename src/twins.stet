// Finds the sets of labels that read the same, and whose lines share a trunk.
import ./diagram { Diagram, Label, Line, Role }
import ./fork { Fork }
import ./geometry { Point, Rect, Shape }
import ./rules

// `labels` has the indexes of two or more twins, in order. The trunk runs the same way as their
// lines.
pub data TwinSet { labels: List<Size>, fork: Fork }

// All that twins have in common. The heading is in its lowest terms.
data Likeness { role: Role, mark: Int, shape: Shape, root: Point, heading: (Int, Int) }

pub fn sets_of(diagram: Diagram) -> List<TwinSet> {
  claim every set in result { set.is_sound(diagram) }
  claim every i, one in result {
    every j, other in result {
      i == j or every twin in one.labels { not other.labels.has(twin) }
    }
  }

  var sets = List<TwinSet>()
  groups = like_labels(diagram)
  for at, labels in groups {
    invariant every set in sets { set.is_sound(diagram) and groups[..at].has(set.labels) }

    if labels.size >= 2 { sets.push(TwinSet.of(labels, diagram)) }
  }

  sets
}

// Groups the labels that could have a twin by what they'd have in common with it.
fn like_labels(diagram: Diagram) -> List<List<Size>> {
  claim every labels in result { are_all_twins(labels, diagram) }
  claim every i, one in result {
    every j, other in result {
      i == j or every twin in one { not other.has(twin) }
    }
  }

  likenesses = diagram.labels.map(label => likeness_of(label, diagram.lines[label.line]))
  var groups = Map<Likeness, List<Size>>(), seen = Set<(Int, Likeness)>()
  for at, label in diagram.labels {
    invariant every key, labels in groups {
      are_all_twins(labels, diagram) and every twin in labels {
        twin < at and likenesses[twin] == key and seen.has((diagram.labels[twin].line, key))
      }
    }

    likeness = likenesses[at] else continue
    is_first_on_line = seen.add((label.line, likeness))
    if is_first_on_line { groups.get_or_insert(likeness, []).push(at) }
  }

  groups.values()
}

// It's none for a label that can have no twin.
fn likeness_of(label: Label, line: Line) -> Likeness? {
  claim if result is some(found) {
    label.mark == found.mark
      and label.role == found.role
      and label.role != :middle
      and label.shape() == found.shape
      and root_of(label.role, line) == found.root
  }

  mark = try label.mark
  if label.role == :middle { return none }

  points = seen_from(label.role, line).points
  root = points[0]
  next = try points.first_where(point => point != root)
  (across, down) = (next.x - root.x, next.y - root.y)
  steps = across.gcd(down)
  Likeness {
    role: label.role,
    mark,
    shape: label.shape(),
    root,
    heading: (across / steps, down / steps),
  }
}

fn TwinSet.of(labels: [Size], diagram: Diagram) -> TwinSet {
  claim result.labels == labels
  claim if labels.size >= 2 and are_all_twins(labels, diagram) { result.is_sound(diagram) }

  role = diagram.labels[labels[0]].role
  fork = Fork.of(labels.map(twin => seen_from(role, diagram.lines[diagram.labels[twin].line])))
  TwinSet { labels, fork: Fork { ..fork, trunk: seen_from(role, fork.trunk) } }
}

// An end label looks back along its line.
fn seen_from(role: Role, line: Line) -> Line {
  claim result.points.size == line.points.size and result.points.first() == root_of(role, line)
  claim every rect: Rect {
    every distance: Int {
      rules.comes_within(result, rect, distance) == rules.comes_within(line, rect, distance)
    }
  } by {
    // Each is the reverse of the other.
    if role == :end {
      rules.near_in_reverse(line, result, rect, distance)
      rules.near_in_reverse(result, line, rect, distance)
    }
  }

  if role == :end { Line { points: line.points.reversed() } } else { line }
}

pub spec fn TwinSet.has(self, label: Int) -> Bool {
  any twin in @labels { twin == label }
}

// The labels are twins, and the fork is true to each of their lines. This doesn't say that no twin
// was left out, or that the trunk goes as far as it can.
pub spec fn TwinSet.is_sound(self, diagram: Diagram) -> Bool {
  @labels.size >= 2 and are_all_twins(@labels, diagram) and every twin in @labels {
    diagram.lines.get(diagram.labels[twin].line) is some(line) and @fork.carries(line)
  }
}

spec fn are_all_twins(labels: [Size], diagram: Diagram) -> Bool {
  (every twin in labels { twin < diagram.labels.size }) and every a in labels {
    every b in labels {
      a == b or read_the_same(diagram.labels[a], diagram.labels[b], diagram.lines)
    }
  }
}

// Whether two labels say the same thing, at the same end of two lines that meet there.
pub spec fn read_the_same(a: Label, b: Label, lines: [Line]) -> Bool {
  a.mark is not none
    and a.mark == b.mark
    and a.width == b.width
    and a.height == b.height
    and a.role != :middle
    and a.role == b.role
    and a.line != b.line
    and lines.get(a.line) is some(one)
    and lines.get(b.line) is some(other)
    and root_of(a.role, one) == root_of(b.role, other)
}

spec fn root_of(role: Role, line: Line) -> Point? {
  if role == :end { line.points.last() } else { line.points.first() }
}
