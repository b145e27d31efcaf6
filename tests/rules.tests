// Holds the package to the model, as a user sees it.
import link_labels {
  Corner, Diagram, Label, Layout, Line, Options, Outcome, Point, Rect, Role, place,
}
import random { Rng }
import /src/samples
import ./helpers/diagrams { walls_around }
import ./model/judge
import ./model/plane { Area, Dot, area_of, distance, dots, mix, whole }
import ./model/straying
import ./model/twins

// A small, crowded diagram. Its lines bend, slant, curve, cross, double back and repeat points.
fn crowded_diagram(edit rng: Rng) -> Diagram {
  boxes = List.filled_by(rng.below(6), _ => {
    Rect { x: rng.below(200), y: rng.below(200), width: rng.below(60), height: rng.below(40) }
  })

  lines = List.filled_by(1 + rng.below(6), _ => {
    if rng.below(5) == 0 {
      curve(edit rng, 4 + rng.below(20))
    } else {
      wandering_line(edit rng, 200)
    }
  })

  labels = List.filled_by(rng.below(14), _ => {
    role = Role.all[rng.below(3)]
    Label { line: rng.below(lines.size), role, width: rng.below(70), height: rng.below(25) }
  })

  Diagram { boxes, lines, labels }
}

// Links that leave a few roots along trunks. They're cut differently, and may part, end or double
// back anywhere. Most have a twin, and some have a label that's nearly one.
fn forking_diagram(edit rng: Rng) -> Diagram {
  var diagram = crowded_diagram(edit rng)
  diagram.lines.truncate(2)
  diagram.labels.retain(label => label.line < 2)
  for _ in 0..=rng.below(3) {
    root = Point { x: 10 * rng.below(20), y: 10 * rng.below(20) }
    trunk = stroll([root], edit rng)
    role = [Role.start, Role.end][rng.below(2)]
    texts = List.filled_by(1 + rng.below(5), _ => {
      Label { line: 0, role, width: rng.below(70), height: rng.below(40), mark: rng.below(2) }
    })

    for _ in 0..2 + rng.below(3) {
      var points = copy trunk[..max(2, trunk.size - rng.below(3))]
      if rng.below(6) > 0 { points = stroll(points, edit rng) }
      points = recut(points, edit rng)
      if role == :end { points.reverse() }
      for text in texts {
        label = Label { ..text, line: diagram.lines.size }
        match rng.below(20) {
          0 => diagram.labels.push(Label { ..label, mark: 2 })
          1 => diagram.labels.extend([label, label])
          else => diagram.labels.push(label)
        }
      }

      diagram.lines.push(Line { points })
    }
  }

  rng.shuffle(edit diagram.labels)
  diagram
}

// A diagram that was laid out and then edited. Most labels have a former place, which may have been
// nudged or come from another label, so that many are only just free or only just blocked.
fn edited_diagram(edit rng: Rng, options: Options) -> Diagram {
  var diagram = if rng.below(3) > 0 { forking_diagram(edit rng) } else { crowded_diagram(edit rng) }

  // Without their marks, twins are placed beside their branches.
  unmarked = Diagram {
    ..diagram,
    labels: diagram.labels.map(label => Label { ..label, mark: none }),
  }

  layouts = [place(diagram, options), place(unmarked, options)]
  count = diagram.labels.size
  for at, edit label in diagram.labels {
    layout = layouts[rng.below(2)]
    var corner =
      corner_of(layout, if rng.below(8) == 0 { rng.below(count) } else { at }) else continue
    match rng.below(10) {
      0 => continue
      1 | 2 => corner.x += rng.below(7) - 3
      3 | 4 => corner.y += rng.below(7) - 3
      5 => if label.mark is none { label.width = rng.below(70) }
      else => {}
    }

    label.former_place = corner
  }

  if rng.below(3) == 0 { diagram.lines.push(wandering_line(edit rng, 200)) }
  if rng.below(3) == 0 { diagram.lines[0] = wandering_line(edit rng, 200) }
  rng.shuffle(edit diagram.labels)
  diagram
}

// Many thin labels on a few short lines, so that they push each other about. The long ones get
// keys.
fn jostling_diagram(edit rng: Rng) -> Diagram {
  lines = List.filled_by(1 + rng.below(3), _ => wandering_line(edit rng, 150))
  labels = List.filled_by(4 + rng.below(20), _ => {
    role = if rng.below(2) == 0 { Role.middle } else { Role.all[rng.below(3)] }
    Label { line: rng.below(lines.size), role, width: 5 + rng.below(90), height: 2 + rng.below(10) }
  })

  Diagram { lines, labels }
}

// Where a label's text is drawn, by itself or by a twin.
fn corner_of(layout: Layout, at: Size) -> Corner? {
  drawn = if layout.outcomes[at] is :shared(first) { first } else { at }
  :placed(rect) = layout.outcomes[drawn] else return none
  Corner { x: rect.x, y: rect.y }
}

// Carries a path on for a straight run or two, in small steps.
fn stroll(take points: List<Point>, edit rng: Rng) -> List<Point> {
  for _ in 0..=rng.below(2) {
    (across, down) = [(10, 0), (0, 10), (10, 0), (0, 10), (7, 7), (9, -4)][rng.below(6)]
    sign = 2 * rng.below(2) - 1
    for _ in 0..=rng.below(10) {
      last = points[points.size - 1]
      points.push(Point { x: last.x + sign * across, y: last.y + sign * down })
    }
  }

  points
}

// Drops most of the points where a path goes straight on, and repeats a few.
fn recut(points: [Point], edit rng: Rng) -> List<Point> {
  var kept = List<Point>()
  for at, point in points {
    is_straight = points.get(at - 1) is some(a)
      and points.get(at + 1) is some(b)
      and (a.x + b.x, a.y + b.y) == (2 * point.x, 2 * point.y)
    if not is_straight or rng.below(5) == 0 { kept.push(point) }
    if rng.below(10) == 0 { kept.push(point) }
  }

  kept
}

fn wandering_line(edit rng: Rng, size: Size) -> Line {
  var point = Point { x: rng.below(size), y: rng.below(size) }
  var points: List<Point> = [point]
  for _ in 0..=rng.below(4) {
    kind = rng.below(10)
    if kind < 6 { point.x = rng.below(size) }
    if 3 <= kind < 9 { point.y = rng.below(size) }
    points.push(point)
  }

  Line { points }
}

// A Bézier curve, flattened into some number of segments.
fn curve(edit rng: Rng, segments: Size) -> Line {
  flattened(
    List.filled_by(4, _ => Dot { x: F64(rng.below(200)), y: F64(rng.below(200)) }),
    segments,
  )
}

fn flattened(controls: [Dot], segments: Size) -> Line {
  points = List.filled_by(segments + 1, at => {
    var row = copy controls
    while row.size > 1 {
      row = List.filled_by(row.size - 1, i => mix(row[i], row[i + 1], F64(at) / F64(segments)))
    }

    Point { x: whole(row[0].x.round()), y: whole(row[0].y.round()) }
  })

  Line { points }
}

type Link = slanting | slanting_then_upright | square_corners | rounded_corners | curved

// Two boxes, and a line from the bottom of one to the top of the other.
fn link_between_boxes(kind: Link, edit rng: Rng) -> Diagram {
  (x, y) = (rng.below(601) - 300, 40 + rng.below(200))
  (turn, radius) = (16 + rng.below(y - 31), x.clamp(-16, 16) / 2)
  line = match kind {
    :slanting => samples.line([(0, 0), (x, y)])
    :slanting_then_upright => samples.line([(0, 0), (x, turn), (x, y)])
    :square_corners => samples.line([(0, 0), (0, turn), (x, turn), (x, y)])
    :rounded_corners => samples.line([
      (0, 0),
      (0, turn - 8),
      (radius / 4, turn - 2),
      (radius, turn),
      (x - radius, turn),
      (x - radius / 4, turn + 2),
      (x, turn + 8),
      (x, y),
    ])
    :curved => {
      controls = [(0, 0), (0, rng.below(y)), (x, y - rng.below(y)), (x, y)]
      flattened(controls.map(dot => Dot { x: F64(dot.0), y: F64(dot.1) }), 8 + rng.below(193))
    }
  }

  boxes = [(-rng.below(101), -60), (x - rng.below(101), y)].map(
    ((left, top)) => samples.rect(left, top, 100, 60)
  )
  Diagram { boxes, lines: [line], labels: [] }
}

fn any_options(edit rng: Rng) -> Options {
  Options {
    gap: 1 + rng.below(5),
    clearance: rng.below(6),
    padding: rng.below(4),
    key_size: rng.below(16),
  }
}

test "a crowded diagram follows every rule" (seed: u32) {
  var rng = random.new(seed)
  diagram = crowded_diagram(edit rng)
  options = any_options(edit rng)
  expect judge.fault(diagram, options, place(diagram, options)) is none
}

test "a diagram with trunks follows every rule" (seed: u32) {
  var rng = random.new(seed)
  diagram = forking_diagram(edit rng)
  options = any_options(edit rng)
  expect judge.fault(diagram, options, place(diagram, options)) is none
}

test "an edited diagram follows every rule, and each label that can stay does" (seed: u32) {
  var rng = random.new(seed)
  options = any_options(edit rng)
  diagram = edited_diagram(edit rng, options)
  layout = place(diagram, options)
  expect judge.fault(diagram, options, layout) is none
  for at, outcome in judge.staying_outcomes(diagram, options) {
    expect outcome is :unplaced or layout.outcomes[at] == outcome
  }
}

test "former places that can't be kept make no difference" (seed: u32) {
  var rng = random.new(seed)
  options = any_options(edit rng)
  var diagram = edited_diagram(edit rng, options)
  layout = place(diagram, options)
  for at, outcome in judge.staying_outcomes(diagram, options) {
    if outcome is :unplaced { diagram.labels[at].former_place = none }
  }

  expect place(diagram, options) == layout
}

// Which labels are given a former place besides those that were placed.
type Others = have_none | keep_old_ones | follow_their_twins

test "no label moves when an unchanged diagram is laid out again" (seed: u32, others: Others) {
  var rng = random.new(seed)
  options = any_options(edit rng)
  var diagram = match rng.below(3) {
    0 => crowded_diagram(edit rng)
    1 => forking_diagram(edit rng)
    else => edited_diagram(edit rng, options)
  }

  before = place(diagram, options)
  for at, edit label in diagram.labels {
    if before.outcomes[at] is :placed(_) or others == :follow_their_twins {
      label.former_place = corner_of(before, at)
    } else if others == :have_none {
      label.former_place = none
    }
  }

  after = place(diagram, options)
  for at, outcome in before.outcomes {
    expect corner_of(before, at) is none or after.outcomes[at] == outcome
  }
}

test "a twin is only placed or keyed alone when its trunk has no free spot" (seed: u32) {
  var rng = random.new(seed)
  diagram = forking_diagram(edit rng)
  expect_trunks_first(diagram, any_options(edit rng))
}

test "a twin that doesn't stay still tries its trunk first" (seed: u32) {
  var rng = random.new(seed)
  options = any_options(edit rng)
  expect_trunks_first(edited_diagram(edit rng, options), options)
}

fn expect_trunks_first(diagram: Diagram, options: Options) {
  layout = place(diagram, options)
  staying = judge.staying_outcomes(diagram, options)

  var without_keys = copy layout
  for at in layout.legend { without_keys.outcomes[at] = :unplaced }
  for at, outcome in layout.outcomes {
    if staying[at] is not :unplaced { continue }
    rect = judge.rect_of(outcome) else continue
    trunk = twins.on_trunk(diagram, at) else continue
    if distance(area_of(rect), trunk.own) < F64(options.gap + 2) - 1e-6 { continue }

    others = if outcome is :placed(_) { without_keys } else { layout }
    expect judge.free_spot(diagram, options, others, at, trunk, rect.width, rect.height) is none
  }
}

test "a label is only keyed or reported when it has no free spot" (seed: u32) {
  var rng = random.new(seed)
  diagram = if each(false, true) { forking_diagram(edit rng) } else { crowded_diagram(edit rng) }
  expect_no_missed_spot(diagram, any_options(edit rng))
}

test "no free spot is missed among labels that stay" (seed: u32) {
  var rng = random.new(seed)
  options = any_options(edit rng)
  expect_no_missed_spot(edited_diagram(edit rng, options), options)
}

fn expect_no_missed_spot(diagram: Diagram, options: Options) {
  layout = place(diagram, options)

  // Keys are no excuse for a label, since they're placed last.
  var without_keys = copy layout
  for at in layout.legend { without_keys.outcomes[at] = :unplaced }
  for at, label in diagram.labels {
    drawn = if layout.outcomes[at] is :shared(first) { first } else { at }
    if layout.outcomes[drawn] is :placed(_) { continue }
    expect judge.missed_spot(diagram, options, without_keys, at, label.width, label.height) is none
  }

  key_width = judge.key_width(layout.legend.size + 1, options)
  for at in layout.unplaced {
    expect judge.missed_spot(diagram, options, layout, at, key_width, options.key_size) is none
  }
}

// Lines in pockets that have room for a key or two, and labels that are far too large for them.
// Some of the lines are doubled, and have twins.
fn pocketed_diagram(count: Size, edit rng: Rng) -> Diagram {
  var diagram = Diagram { lines: [], labels: [] }
  for pocket in 0..count {
    (y, left, room) = (60 * pocket, rng.below(30), 16 + rng.below(30))
    diagram.boxes.extend([
      samples.rect(-100, y + 1, 300, 39),
      samples.rect(-100, y - 20, 100 + left, 20),
      samples.rect(left + room, y - 20, 100, 20),
    ])

    (line, copies) = (diagram.lines.size, 1 + rng.below(2))
    for _ in 0..copies { diagram.lines.push(samples.line([(0, y), (120, y)])) }
    for mark in 0..=rng.below(4) {
      role = if copies == 1 and rng.below(2) == 0 { Role.middle } else { Role.start }
      for at in line..line + copies {
        diagram.labels.push(Label { line: at, role, width: 120, height: 13, mark })
      }
    }
  }

  rng.shuffle(edit diagram.labels)
  diagram
}

test "no label is reported or has a wider key while it has room for a later label's key" (
  seed: u32,
) {
  var rng = random.new(seed)
  var diagram = match rng.below(3) {
    0 => pocketed_diagram(6 + rng.below(10), edit rng)
    1 => jostling_diagram(edit rng)
    else => forking_diagram(edit rng)
  }

  for edit label in diagram.labels { label.height += 100 }
  expect_narrow_keys_first(diagram, Options { digit_width: rng.below(12) })
}

test "that goes for keys with two digits too" {
  var rng = random.new(each(0..5))
  diagram = pocketed_diagram(110, edit rng)
  expect place(diagram, Options { digit_width: 3 }).legend.size >= 99
  expect_narrow_keys_first(diagram, Options { digit_width: 3 })
}

fn expect_narrow_keys_first(diagram: Diagram, options: Options) {
  layout = place(diagram, options)
  for at, outcome in layout.outcomes {
    drawn = if outcome is :shared(first) { first } else { at }
    if layout.outcomes[drawn] is :placed(_) { continue }

    var widths = Set<Int>()
    for later in layout.outcomes[at + 1..] {
      if later is :keyed(key) { widths.add(key.rect.width) }
    }

    for width in widths {
      if layout.outcomes[drawn] is :keyed(own) and own.rect.width <= width { continue }
      expect judge.missed_spot(diagram, options, layout, at, width, options.key_size) is none
    }
  }
}

type Drawing = bends | tight_bends | coarse_curve | fine_curve | single_steps

test "a label finds the one spot that's left for it" (seed: u32, drawing: Drawing) {
  var rng = random.new(seed)
  line = match drawing {
    :bends => wandering_line(edit rng, 200)
    :tight_bends => wandering_line(edit rng, 12)
    :coarse_curve => curve(edit rng, 4 + rng.below(10))
    :fine_curve => curve(edit rng, 20 + rng.below(80))
    :single_steps => curve(edit rng, 400)
  }

  options = Options { ..any_options(edit rng), gap: [1, 3, 3, 10, 40, 100][rng.below(6)] }
  for _ in 0..10 {
    label = Label { line: 0, width: rng.below(70), height: rng.below(25) }
    (x, y) = (rng.below(400) - 130, rng.below(400) - 110)
    start = area_of(Rect { x, y, width: label.width, height: label.height })
    spot = judge.spot_toward(dots(line), start, options.gap) else continue
    diagram = Diagram {
      boxes: walls_around(spot.room, options.padding),
      lines: [line],
      labels: [label],
    }

    layout = place(diagram, options)
    expect layout.outcomes[0] is :placed(_) and judge.fault(diagram, options, layout) is none
  }
}

test "a start or end label with a free spot within 8 of its end lands within 30" (
  seed: u32,
  kind: Link,
) {
  var rng = random.new(seed)
  var diagram = link_between_boxes(kind, edit rng)
  (role, width) = (each(Role.start, Role.end), 28 + rng.below(73))
  diagram.labels.push(Label { line: 0, role, width, height: 13 })
  layout = place(diagram)

  setting = twins.alone(diagram, 0)
  end = setting.own[if role == :start { 0 } else { setting.own.size - 1 }]
  is_at_end = layout.outcomes[0] is :placed(rect) and straying.from_dot(area_of(rect), end) <= 30.0
  expect is_at_end
    or judge.free_spot_where(diagram, Options {}, layout, 0, setting, width, 13, area => {
      straying.from_dot(area, end) <= 8.0
    }) is none
}

test "a label that has a diagram to itself has no free spot that's much nearer" (
  seed: u32,
  role: Role,
) {
  var rng = random.new(seed)
  var diagram = if each(false, true) {
    link_between_boxes(Link.all[rng.below(Link.all.size)], edit rng)
  } else {
    crowded_diagram(edit rng)
  }

  diagram.labels = [Label { line: 0, role, width: rng.below(150), height: rng.below(25) }]
  options = any_options(edit rng)
  expect straying.nearer_spot(diagram, options, place(diagram, options), 0) is none
}

type Crowd = crowded | forking | edited | jostling

test "no label or key that's drawn afresh has a free spot that's much nearer" (
  seed: u32,
  crowd: Crowd,
) {
  var rng = random.new(seed)
  options = any_options(edit rng)
  diagram = match crowd {
    :crowded => crowded_diagram(edit rng)
    :forking => forking_diagram(edit rng)
    :edited => edited_diagram(edit rng, options)
    :jostling => jostling_diagram(edit rng)
  }

  layout = place(diagram, options)
  for at, outcome in judge.staying_outcomes(diagram, options) {
    expect outcome is not :unplaced or straying.nearer_spot(diagram, options, layout, at) is none
  }
}

test "no label or key is moved off an end of a straight line, however it's cut" (seed: u32) {
  var rng = random.new(seed)
  (across, down) = [(3, 0), (-3, 0), (0, 3), (0, -3), (2, 2), (-3, 1), (1, -3)][rng.below(7)]
  steps = List.filled_by(2 + rng.below(40), at => Point { x: at * across, y: at * down })
  line = Line { points: recut(steps, edit rng) }
  path = dots(line)

  // The box covers most of the line, so there's far more room off its ends than beside it.
  inner = plane.hull_of(path).grown(-F64(rng.below(20)))
  box = Rect {
    x: whole(inner.left) - if across == 0 { 100 } else { 0 },
    y: whole(inner.top) - if down == 0 { 100 } else { 0 },
    width: if across == 0 { 200 } else { max(0, whole(inner.right - inner.left)) },
    height: if down == 0 { 200 } else { max(0, whole(inner.bottom - inner.top)) },
  }

  labels = crowded_diagram(edit rng).labels.map(label => Label { ..label, line: 0 })
  for outcome in place(
    Diagram { boxes: [box], lines: [line], labels },
    any_options(edit rng),
  ).outcomes {
    rect = judge.rect_of(outcome) else continue
    expect not judge.is_off_end(rect, path[0], path[path.size - 1])
  }
}

test "lines that look the same get the same layout" (seed: u32) { expect_cuts_are_ignored(seed) }

test "that holds where a label passes a slanting line with less than a unit to spare" {
  expect_cuts_are_ignored(each<u32>(4_117_377_610, 2857, 16_198))
}

// Cutting a slanting line can change how its halves are rounded, so there only middle labels count.
fn expect_cuts_are_ignored(seed: u32) {
  var rng = random.new(seed)
  var diagram = crowded_diagram(edit rng)
  for edit line in diagram.lines { line.points = stroll([line.points[0]], edit rng) }
  for edit label in diagram.labels {
    points = diagram.lines[label.line].points[..]
    is_square = every i in 1..points.size {
      points[i].x == points[i - 1].x or points[i].y == points[i - 1].y
    }

    if not is_square { label.role = :middle }
  }

  options = any_options(edit rng)
  lines = diagram.lines.map(line => Line { points: recut(line.points, edit rng) })
  expect place(Diagram { ..diagram, lines }, options) == place(diagram, options)
}

test "no label moves or loses its place for a key" (seed: u32) {
  var rng = random.new(seed)
  diagram = if each(false, true) { forking_diagram(edit rng) } else { crowded_diagram(edit rng) }
  with_keys = place(diagram, Options { key_size: 4 })
  for at, outcome in place(diagram, Options { key_size: 1_000_000 }).outcomes {
    if outcome is :placed(_) or with_keys.outcomes[at] is :placed(_) {
      expect with_keys.outcomes[at] == outcome
    }
  }
}

test "sizes and coordinates from the whole range follow every rule" (
  boxes: List<Rect>,
  paths: [(Point, Point, Point); 3],
  labels: List<Label>,
  options: Options,
) {
  diagram = Diagram {
    boxes,
    lines: paths.map(((a, b, c)) => Line { points: [a, b, c] }),
    labels: labels.map(label => Label { ..label, line: label.line.floor_mod(3) }),
  }

  expect judge.fault(diagram, options, place(diagram, options)) is none
}

test "trunks from the whole range follow every rule" (
  root: Point,
  fork: Point,
  tips: [Point; 3],
  texts: List<Label>,
  options: Options,
) {
  role = each(Role.start, Role.end)
  lines = tips.map(tip => {
    Line { points: if role == :start { [root, fork, tip] } else { [tip, fork, root] } }
  })

  labels = texts.flat_map(text => List.filled_by(3, line => Label { ..text, line, role, mark: 1 }))
  diagram = Diagram { lines, labels }
  expect judge.fault(diagram, options, place(diagram, options)) is none
}

test "a midpoint within a millionth of a tie follows every rule" {
  points = [Point { x: 0, y: 0 }, Point { x: -1, y: 0 }, Point { x: 0, y: -393_214 }]
  label = Label { line: 0, role: :start, width: 0, height: 196_605 }
  diagram = Diagram { lines: [Line { points }], labels: [label] }
  options = Options { gap: 1 }
  expect judge.fault(diagram, options, place(diagram, options)) is none
}
