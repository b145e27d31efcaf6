// Makes random diagrams.
import link_labels { Diagram, Label, Line, Options, Point, Rect, Role, place }
import random { Rng }
import /src/samples
import ../model/plane { Dot, mix, whole }
import ./diagrams { without_marks }
import ./layouts { corner_of }

// A test that covers several kinds picks them with `each`, so that each gets its full share of
// seeds.
pub type Kind = crowded | forking | edited | jostling | pocketed | one_link

// A diagram of some kind, and options to lay it out with.
pub fn generate(kind: Kind, edit rng: Rng) -> (Diagram, Options) {
  options = any_options(edit rng)
  diagram = match kind {
    :crowded => crowded_diagram(edit rng)
    :forking => forking_diagram(edit rng)
    :edited => edited_diagram(edit rng, options)
    :jostling => jostling_diagram(edit rng)
    :pocketed => pocketed_diagram(6 + rng.below(10), edit rng)
    :one_link => link_between_boxes(Link.all[rng.below(Link.all.size)], edit rng)
  }

  (diagram, options)
}

// A small, crowded diagram. Its lines bend, slant, curve, cross, double back and repeat points.
pub fn crowded_diagram(edit rng: Rng) -> Diagram {
  boxes = List.filled_by(rng.below(6), _ => {
    Rect { x: rng.below(200), y: rng.below(200), width: rng.below(60), height: rng.below(40) }
  })

  lines = List.filled_by(1 + rng.below(6), _ => {
    if rng.below(5) == 0 {
      curve(edit rng, 4 + rng.below(20))
    } else {
      wandering_line(edit rng, 200)
    }
  })

  labels = List.filled_by(rng.below(14), _ => {
    role = Role.all[rng.below(3)]
    Label { line: rng.below(lines.size), role, width: rng.below(70), height: rng.below(25) }
  })

  Diagram { boxes, lines, labels }
}

// Links that leave a few roots along trunks. They're cut differently, and may part, end or double
// back anywhere. Most have a twin, and some have a label that's nearly one.
fn forking_diagram(edit rng: Rng) -> Diagram {
  var diagram = crowded_diagram(edit rng)
  diagram.lines.truncate(2)
  diagram.labels.retain(label => label.line < 2)
  for _ in 0..=rng.below(3) {
    root = Point { x: 10 * rng.below(20), y: 10 * rng.below(20) }
    trunk = stroll([root], edit rng)
    role = [Role.start, Role.end][rng.below(2)]
    texts = List.filled_by(1 + rng.below(5), _ => {
      Label { line: 0, role, width: rng.below(70), height: rng.below(40), mark: rng.below(2) }
    })

    for _ in 0..2 + rng.below(3) {
      var points = copy trunk[..max(2, trunk.size - rng.below(3))]
      if rng.below(6) > 0 { points = stroll(points, edit rng) }
      points = recut(points, edit rng)
      if role == :end { points.reverse() }
      for text in texts {
        label = Label { ..text, line: diagram.lines.size }
        match rng.below(20) {
          0 => diagram.labels.push(Label { ..label, mark: 2 })
          1 => diagram.labels.extend([label, label])
          else => diagram.labels.push(label)
        }
      }

      diagram.lines.push(Line { points })
    }
  }

  rng.shuffle(edit diagram.labels)
  diagram
}

// A diagram that was laid out and then edited. Most labels have a former place, which may have been
// nudged or come from another label, so that many are only just free or only just blocked.
fn edited_diagram(edit rng: Rng, options: Options) -> Diagram {
  var diagram = if rng.below(3) > 0 { forking_diagram(edit rng) } else { crowded_diagram(edit rng) }

  // Without their marks, twins are placed beside their branches.
  layouts = [place(diagram, options), place(without_marks(diagram), options)]
  count = diagram.labels.size
  for at, edit label in diagram.labels {
    layout = layouts[rng.below(2)]
    var corner =
      corner_of(layout, if rng.below(8) == 0 { rng.below(count) } else { at }) else continue
    match rng.below(10) {
      0 => continue
      1 | 2 => corner.x += rng.below(7) - 3
      3 | 4 => corner.y += rng.below(7) - 3
      5 => if label.mark is none { label.width = rng.below(70) }
      else => {}
    }

    label.former_place = corner
  }

  if rng.below(3) == 0 { diagram.lines.push(wandering_line(edit rng, 200)) }
  if rng.below(3) == 0 { diagram.lines[0] = wandering_line(edit rng, 200) }
  rng.shuffle(edit diagram.labels)
  diagram
}

// Many thin labels on a few short lines, so that they push each other about. The long ones get
// keys.
fn jostling_diagram(edit rng: Rng) -> Diagram {
  lines = List.filled_by(1 + rng.below(3), _ => wandering_line(edit rng, 150))
  labels = List.filled_by(4 + rng.below(20), _ => {
    role = if rng.below(2) == 0 { Role.middle } else { Role.all[rng.below(3)] }
    Label { line: rng.below(lines.size), role, width: 5 + rng.below(90), height: 2 + rng.below(10) }
  })

  Diagram { lines, labels }
}

// Lines in pockets that have room for a key or two, and labels that are far too large for them.
// Some of the lines are doubled, and have twins.
pub fn pocketed_diagram(count: Size, edit rng: Rng) -> Diagram {
  var diagram = Diagram { lines: [], labels: [] }
  for pocket in 0..count {
    (y, left, room) = (60 * pocket, rng.below(30), 16 + rng.below(30))
    diagram.boxes.extend([
      samples.rect(-100, y + 1, 300, 39),
      samples.rect(-100, y - 20, 100 + left, 20),
      samples.rect(left + room, y - 20, 100, 20),
    ])

    (line, copies) = (diagram.lines.size, 1 + rng.below(2))
    for _ in 0..copies { diagram.lines.push(samples.line([(0, y), (120, y)])) }
    for mark in 0..=rng.below(4) {
      role = if copies == 1 and rng.below(2) == 0 { Role.middle } else { Role.start }
      for at in line..line + copies {
        diagram.labels.push(Label { line: at, role, width: 120, height: 13, mark })
      }
    }
  }

  rng.shuffle(edit diagram.labels)
  diagram
}

// Carries a path on for a straight run or two, in small steps.
pub fn stroll(take points: List<Point>, edit rng: Rng) -> List<Point> {
  for _ in 0..=rng.below(2) {
    (across, down) = [(10, 0), (0, 10), (10, 0), (0, 10), (7, 7), (9, -4)][rng.below(6)]
    sign = 2 * rng.below(2) - 1
    for _ in 0..=rng.below(10) {
      last = points[points.size - 1]
      points.push(Point { x: last.x + sign * across, y: last.y + sign * down })
    }
  }

  points
}

// Drops most of the points where a path goes straight on, and repeats a few.
pub fn recut(points: [Point], edit rng: Rng) -> List<Point> {
  var kept = List<Point>()
  for at, point in points {
    is_straight = points.get(at - 1) is some(a)
      and points.get(at + 1) is some(b)
      and (a.x + b.x, a.y + b.y) == (2 * point.x, 2 * point.y)
    if not is_straight or rng.below(5) == 0 { kept.push(point) }
    if rng.below(10) == 0 { kept.push(point) }
  }

  kept
}

pub fn wandering_line(edit rng: Rng, size: Size) -> Line {
  var point = Point { x: rng.below(size), y: rng.below(size) }
  var points: List<Point> = [point]
  for _ in 0..=rng.below(4) {
    kind = rng.below(10)
    if kind < 6 { point.x = rng.below(size) }
    if 3 <= kind < 9 { point.y = rng.below(size) }
    points.push(point)
  }

  Line { points }
}

// A Bézier curve, flattened into some number of segments.
pub fn curve(edit rng: Rng, segments: Size) -> Line {
  flattened(
    List.filled_by(4, _ => Dot { x: F64(rng.below(200)), y: F64(rng.below(200)) }),
    segments,
  )
}

fn flattened(controls: [Dot], segments: Size) -> Line {
  points = List.filled_by(segments + 1, at => {
    var row = copy controls
    while row.size > 1 {
      row = List.filled_by(row.size - 1, i => mix(row[i], row[i + 1], F64(at) / F64(segments)))
    }

    Point { x: whole(row[0].x.round()), y: whole(row[0].y.round()) }
  })

  Line { points }
}

pub type Link = slanting | slanting_then_upright | square_corners | rounded_corners | curved

// Two boxes, and a line from the bottom of one to the top of the other.
pub fn link_between_boxes(kind: Link, edit rng: Rng) -> Diagram {
  (x, y) = (rng.below(601) - 300, 40 + rng.below(200))
  (turn, radius) = (16 + rng.below(y - 31), x.clamp(-16, 16) / 2)
  line = match kind {
    :slanting => samples.line([(0, 0), (x, y)])
    :slanting_then_upright => samples.line([(0, 0), (x, turn), (x, y)])
    :square_corners => samples.line([(0, 0), (0, turn), (x, turn), (x, y)])
    :rounded_corners => samples.line([
      (0, 0),
      (0, turn - 8),
      (radius / 4, turn - 2),
      (radius, turn),
      (x - radius, turn),
      (x - radius / 4, turn + 2),
      (x, turn + 8),
      (x, y),
    ])
    :curved => {
      controls = [(0, 0), (0, rng.below(y)), (x, y - rng.below(y)), (x, y)]
      flattened(controls.map(dot => Dot { x: F64(dot.0), y: F64(dot.1) }), 8 + rng.below(193))
    }
  }

  boxes = [(-rng.below(101), -60), (x - rng.below(101), y)].map(
    ((left, top)) => samples.rect(left, top, 100, 60)
  )
  Diagram { boxes, lines: [line], labels: [] }
}

pub fn any_options(edit rng: Rng) -> Options {
  Options {
    gap: 1 + rng.below(5),
    clearance: rng.below(6),
    padding: rng.below(4),
    key_size: rng.below(16),
  }
}
