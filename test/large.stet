// Places the labels of some large and awkward diagrams, and prints how long each took. Each is
// then laid out again from its former places.
import link_labels { Corner, Diagram, Label, Layout, Line, Point, Rect, Role, place }
import random { Rng }

data TooFewPlaced { name: Text }
data SharingIsSlower {}
data LabelMoved { name: Text, label: Size }

fn line(points: [(Int, Int)]) -> Line { Line { points: points.map(((x, y)) => Point { x, y }) } }

fn three_labels_each(lines: [Line], edit rng: Rng) -> List<Label> {
  List.filled_by(3 * lines.size, at => {
    role = Role.all[at % 3]
    Label {
      line: at / 3,
      role,
      width: if role == :middle { 25 + rng.below(50) } else { 10 + rng.below(20) },
      height: 13,
    }
  })
}

// Rows of boxes. Each has two links to the next box, one to the box below, and one that slants.
fn grid(side: Size, edit rng: Rng) -> Diagram {
  var boxes = List<Rect>(), lines = List<Line>()
  for at in 0..side * side {
    (x, y) = (at % side * 190, at / side * 130)
    boxes.push(Rect { x, y, width: 80, height: 50 })
    lines.push(line([(x + 80, y + 5), (x + 190, y + 5)]))
    back = y + 15 + rng.below(30)
    lines.push(line([(x + 190, back), (x + 80, back)]))
    (left, right) = (x + rng.below(30), x + 30 + rng.below(40))
    lines.push(line([(left, y + 50), (left, y + 90), (right, y + 90), (right, y + 130)]))
    lines.push(line([(x + 80, y + 50), (x + 190, y + 130)]))
  }

  Diagram { boxes, lines, labels: three_labels_each(lines, edit rng) }
}

// Long straight lines that nearly all cross.
fn tangle(count: Size, edit rng: Rng) -> Diagram {
  lines =
    List.filled_by(count, _ => line(List.filled_by(2, _ => (rng.below(20_000), rng.below(20_000)))))
  Diagram { lines, labels: three_labels_each(lines, edit rng) }
}

// Two columns of nodes, with a link from each on the left to each on the right. Almost nothing
// fits.
fn layers(count: Size, edit rng: Rng) -> Diagram {
  lines = List.filled_by(count * count, at => line([(0, at / count * 60), (1500, at % count * 60)]))
  Diagram { lines, labels: three_labels_each(lines, edit rng) }
}

// Labels that all want the same place, on a line of some length.
fn pile(count: Size, length: Int) -> Diagram {
  Diagram {
    lines: [line([(0, 0), (length, 0)])],
    labels: List.filled(count, Label { line: 0, width: 40, height: 13 }),
  }
}

// Curves that were flattened into many short segments.
fn waves(count: Size, points: Size, edit rng: Rng) -> Diagram {
  lines = List.filled_by(count, row => {
    line(
      List.filled_by(
        points,
        at => (5 * at, 60 * row + (40.0 * (F64(at) / 20.0).sin()).to_int_clamped(-40, 40)),
      )
    )
  })

  Diagram { lines, labels: three_labels_each(lines, edit rng) }
}

// Rows of boxes, each with some links that leave it along one trunk and then fork.
fn combs(count: Size, links: Size, mark: Int?) -> Diagram {
  var boxes = List<Rect>(), lines = List<Line>()
  for at in 0..count {
    (x, y) = (at % 100 * (60 * links + 100), at / 100 * 200)
    boxes.push(Rect { x, y, width: 100, height: 40 })
    for link in 0..links {
      end = x + 100 + 60 * link
      lines.push(line([(x + 50, y + 40), (x + 50, y + 100), (end, y + 100), (end, y + 160)]))
    }
  }

  Diagram { boxes, lines, labels: start_labels(lines, mark) }
}

// Links that run together along a curve. The last is half as long as the rest, and a box covers its
// first half, so nothing fits on the trunk.
fn buried_trunk(count: Size, points: Size, edit rng: Rng) -> Diagram {
  lines = List.filled(count - 1, waves(1, 2 * points, edit rng).lines[0])
    + waves(1, points, edit rng).lines
  boxes: List<Rect> = [Rect { x: -99, y: -99, width: 5 * points / 2 + 99, height: 200 }]
  Diagram { boxes, lines, labels: start_labels(lines, 1) }
}

fn start_labels(lines: [Line], mark: Int?) -> List<Label> {
  List.filled_by(lines.size, at => Label { line: at, role: :start, width: 28, height: 13, mark })
}

fn run(name: Str, diagram: Diagram, least_percent_placed: Int) -> ignorable Duration {
  started = Clock.monotonic()
  layout = place(diagram)
  took = Clock.monotonic() - started
  placed = layout.outcomes.count(outcome => outcome is :placed(_))
  shared = layout.outcomes.count(outcome => outcome is :shared(_))
  (keyed, unplaced) = (layout.legend.size, layout.unplaced.size)
  Console.print(
    "{name}: {placed} placed, {keyed} keyed, {shared} shared and {unplaced} unplaced in {took}"
  )
  if 100 * placed < least_percent_placed * diagram.labels.size { fail TooFewPlaced { name } }
  run_again(name, diagram, layout)
  took
}

// Gives each label that was drawn, by itself or by a twin, that place as its former place.
fn run_again(name: Str, take diagram: Diagram, before: Layout) {
  for at, edit label in diagram.labels {
    drawn = if before.outcomes[at] is :shared(first) { first } else { at }
    if before.outcomes[drawn] is :placed(rect) {
      label.former_place = Corner { x: rect.x, y: rect.y }
    }
  }

  started = Clock.monotonic()
  after = place(diagram)
  Console.print("  and again in {Clock.monotonic() - started}")
  for at, label in diagram.labels {
    if label.former_place is not none and after.outcomes[at] != before.outcomes[at] {
      fail LabelMoved { name, label: at }
    }
  }
}

// The twins all had one place on their trunk, where a line with no twin now ends.
fn lost_trunk(links: Size) -> Diagram {
  var diagram = combs(1, links, 1)
  for edit label in diagram.labels { label.former_place = Corner { x: 53, y: 42 } }
  diagram.lines.push(line([(120, 48), (85, 48)]))
  diagram
}

fn main() {
  var rng = random.new(1)
  run("grid", grid(100, edit rng), 93)
  run("tangle", tangle(1000, edit rng), 99)
  run("pile", pile(500, 50_000), 100)
  run("overfull pile", pile(500, 5000), 40)
  run("waves", waves(20, 5000, edit rng), 100)
  run("layers", layers(50, edit rng), 0)
  run("many trunks", combs(30_000, 4, 1), 25)
  run("one wide trunk", combs(1, 100_000, 1), 0)
  run("lost place on a wide trunk", lost_trunk(100_000), 0)
  run("buried trunk", buried_trunk(20, 5000, edit rng), 0)

  marked = run("one trunk", combs(1, 1000, 1), 0)
  unmarked = run("one trunk without marks", combs(1, 1000, none), 0)
  if marked > unmarked { fail SharingIsSlower {} }
}
