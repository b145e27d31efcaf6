// The model's rules, written from the spec as plainly as can be. This folder has no tests, and
// calls none of the package's code.
import link_labels { Diagram, Label, Layout, Line, Options, Outcome, Point, Rect }
import ./plane { Area, Dot, apart, area_of, distance, dots, hull_of, mix, nearest_dots, whole }
import ./twins { Setting }

// `room` is what has to be free for a spot to count. It's larger if the spot has to be rounded.
pub data Spot { area: Area, room: Area }

const tolerance = 1e-6

pub fn rect_of(outcome: Outcome) -> Rect? {
  match outcome {
    :placed(rect) => rect
    :keyed(key) => key.rect
    :shared(_) | :unplaced => none
  }
}

pub fn key_width(number: Int, options: Options) -> Int {
  options.key_size + ("{number}".size - 1) * options.digit_width
}

fn former_rect(label: Label) -> Rect? {
  corner = try label.former_place
  Rect { x: corner.x, y: corner.y, width: label.width, height: label.height }
}

// Says what's wrong with a layout, if anything is.
pub fn fault(diagram: Diagram, options: Options, layout: Layout) -> Text? {
  if layout.outcomes.size != diagram.labels.size { return "a label has no outcome" }
  if not (layout.legend + layout.unplaced).all(at => at < diagram.labels.size) {
    return "a listed label doesn't exist"
  }

  for at, label in diagram.labels {
    listed =
      (layout.legend.count(other => other == at), layout.unplaced.count(other => other == at))
    is_accounted_for = match layout.outcomes[at] {
      :placed(rect) => listed == (0, 0) and (rect.width, rect.height) == (label.width, label.height)
      :keyed(key) => listed == (1, 0)
        and layout.legend.get(key.number - 1) == at
        and (key.rect.width, key.rect.height) == (key_width(key.number, options), options.key_size)
      :shared(first) => listed == (0, 0)
        and first < at
        and twins.set_of(diagram, at).has(first)
        and rect_of(layout.outcomes[first]) is not none
      :unplaced => listed == (0, 1)
    }

    if not is_accounted_for { return "label {at} isn't accounted for exactly once" }
    rect = rect_of(layout.outcomes[at]) else continue
    if drawing_fault(diagram, options, layout, at, rect) is some(text) {
      return "label {at} {text}"
    }
  }

  none
}

// A label or a key is either alone, or on a trunk for all the twins that have no place of their
// own.
fn drawing_fault(
  diagram: Diagram,
  options: Options,
  layout: Layout,
  at: Size,
  rect: Rect,
) -> Text? {
  fault_alone = place_fault(diagram, options, layout, at, twins.alone(diagram, at), rect)
  if fault_alone is none and not layout.outcomes.has(:shared(at)) { return none }

  trunk = twins.on_trunk(diagram, at) else return fault_alone
  for twin in twins.set_of(diagram, at) {
    needs_no_key = layout.outcomes[at] is :keyed(_) and layout.outcomes[twin] is :placed(_)
    stays_alone = former_rect(diagram.labels[twin]) is some(former)
      and layout.outcomes[twin] == :placed(former)
      and place_fault(diagram, options, layout, twin, twins.alone(diagram, twin), former) is none
    if twin != at and layout.outcomes[twin] != :shared(at) and not (needs_no_key or stays_alone) {
      return "leaves out a twin"
    }
  }

  place_fault(diagram, options, layout, at, trunk, rect)
}

// The outcome of each label that has to stay, or that's shared with one that does. The others have
// :unplaced.
pub fn staying_outcomes(diagram: Diagram, options: Options) -> List<Outcome> {
  outcomes = List.filled(diagram.labels.size, Outcome.unplaced)
  var kept = Layout { outcomes, legend: [], unplaced: [] }, on_trunks = List<Size>()
  for at, label in diagram.labels {
    rect = former_rect(label) else continue
    if can_stay(diagram, options, kept, at, twins.alone(diagram, at), rect) {
      kept.outcomes[at] = :placed(rect)
    } else if twins.on_trunk(diagram, at) is some(trunk)
        and not twins.set_of(diagram, at).any(twin => on_trunks.has(twin))
        and can_stay(diagram, options, kept, at, trunk, rect) {
      kept.outcomes[at] = :placed(rect)
      on_trunks.push(at)
    }
  }

  for at in on_trunks {
    drawn = kept.outcomes[at]
    users = twins.set_of(diagram, at).filter(twin => twin == at or kept.outcomes[twin] is :unplaced)
    for twin in users {
      kept.outcomes[twin] = if twin == users[0] { drawn } else { :shared(users[0]) }
    }
  }

  kept.outcomes
}

fn can_stay(
  diagram: Diagram,
  options: Options,
  kept: Layout,
  at: Size,
  setting: Setting,
  rect: Rect,
) -> Bool {
  is_within(area_of(rect), setting.own, options.gap + 2)
    and place_fault(diagram, options, kept, at, setting, rect) is none
}

// A spot of some size that a label could still take, alone or on its trunk.
pub fn missed_spot(
  diagram: Diagram,
  options: Options,
  layout: Layout,
  at: Size,
  width: Int,
  height: Int,
) -> Spot? {
  free_spot(diagram, options, layout, at, twins.alone(diagram, at), width, height)
    else free_spot(diagram, options, layout, at, try twins.on_trunk(diagram, at), width, height)
}

pub fn free_spot(
  diagram: Diagram,
  options: Options,
  layout: Layout,
  at: Size,
  setting: Setting,
  width: Int,
  height: Int,
) -> Spot? {
  free_spot_where(diagram, options, layout, at, setting, width, height, _ => true)
}

// This starts from every whole position that's less than a unit farther from the line than the gap.
pub fn free_spot_where(
  diagram: Diagram,
  options: Options,
  layout: Layout,
  at: Size,
  setting: Setting,
  width: Int,
  height: Int,
  is_wanted: fn(Area) -> Bool,
) -> Spot? {
  path = setting.own
  hull = hull_of(path).grown(F64(options.gap + 1))
  for y in whole(hull.top) - height..=whole(hull.bottom) {
    var x = whole(hull.left) - width
    while x <= whole(hull.right) {
      area = area_of(Rect { x, y, width, height })
      excess = distance(area, path) - F64(options.gap)
      if excess < 1.0
          and spot_toward(path, area, options.gap) is some(spot)
          and is_wanted(spot.area)
          and obstruction(diagram, options, layout, at, setting, spot.room) is none {
        return spot
      }

      // A step of one unit changes the distance by one at most.
      x += max(1, whole(max(excess - 1.0, -excess)))
    }
  }

  none
}

// Slides a label straight toward its line until it's the gap away, if that makes it a spot.
pub fn spot_toward(path: [Dot], start: Area, gap: Int) -> Spot? {
  (on_line, on_label) = nearest_dots(start, path)
  away = apart(on_line, on_label)
  if away < F64(gap) { return none }

  outward = Dot { x: (on_label.x - on_line.x) / away, y: (on_label.y - on_line.y) / away }
  area = start.moved(outward, F64(gap) - away)
  if min(outward.x.abs(), outward.y.abs()) < 1e-12 {
    side = area.facing_side(outward).moved(outward, -F64(gap))
    return if lies_beside(side, outward, path) { Spot { area, room: area } } else { none }
  }

  // It faces the line with a corner, so it needs room to be rounded away from the line.
  diagonal = Dot { x: outward.x / outward.x.abs(), y: outward.y / outward.y.abs() }
  is_off_end = [path[0], path[path.size - 1]].any(end => apart(end, on_line) < tolerance)
  if is_off_end or is_within(area.joined(area.moved(diagonal, 1.0)), path, gap) { return none }
  Spot { area, room: area.grown(1.0) }
}

// Whether the side of a label, once it's been moved onto the line, has a bend on it, or has its
// middle on a segment that runs the same way.
fn lies_beside(side: Area, outward: Dot, path: [Dot]) -> Bool {
  if bends(path).any(bend => apart(bend, side.nearest_to(bend)) < tolerance) { return true }

  middle = Dot {
    x: ((side.left + side.right) / 2.0 + tolerance).floor(),
    y: ((side.top + side.bottom) / 2.0 + tolerance).floor(),
  }

  for i in 1..path.size {
    (a, b) = (path[i - 1], path[i])
    is_parallel = a != b and if outward.x.abs() > 0.5 { a.x == b.x } else { a.y == b.y }
    if is_parallel and hull_of([a, b]).nearest_to(middle) == middle { return true }
  }

  false
}

// The points where a path turns or doubles back.
pub fn bends(path: [Dot]) -> List<Dot> {
  var stops = copy path, found = List<Dot>()
  stops.dedup()
  for i in 2..stops.size {
    (a, b, c) = (stops[i - 2], stops[i - 1], stops[i])
    (x, y, next_x, next_y) = (b.x - a.x, b.y - a.y, c.x - b.x, c.y - b.y)
    if x * next_y != y * next_x or x * next_x + y * next_y < 0.0 { found.push(b) }
  }

  found
}

// Whether a label hangs off an end of a straight line. Its middle has to be beside a level or
// upright one, and its nearest corner beside a slanting one, apart from rounding.
pub fn is_off_end(rect: Rect, start: Dot, end: Dot) -> Bool {
  middle = Dot { x: F64(rect.x + rect.width / 2), y: F64(rect.y + rect.height / 2) }
  (across, down, length) = (end.x - start.x, end.y - start.y, apart(start, end))
  corner = area_of(rect)
      .corners()
      .min_by(dot => ((dot.x - start.x) * down - (dot.y - start.y) * across).abs())
    else panic("it has four")

  (facing, spare) = if across == 0.0 or down == 0.0 { (middle, 0.0) } else { (corner, 1.0) }
  along = ((facing.x - start.x) * across + (facing.y - start.y) * down) / length
  not (-spare <= along <= length + spare)
}

fn place_fault(
  diagram: Diagram,
  options: Options,
  layout: Layout,
  at: Size,
  setting: Setting,
  rect: Rect,
) -> Text? {
  if obstruction(diagram, options, layout, at, setting, area_of(rect)) is some(text) { return text }

  for label in setting.labels {
    path = dots(diagram.lines[label.line])
    if fault_on_line(label, path, options, rect) is some(text) { return text }
  }

  none
}

fn fault_on_line(label: Label, path: [Dot], options: Options, rect: Rect) -> Text? {
  own = distance(area_of(rect), path)
  if not (F64(options.gap) - tolerance <= own < F64(options.gap + 2)) {
    return "isn't beside its line"
  }

  // The limit is measured from the rounded midpoint, but a reader goes by the true one.
  true_half = first_half(if label.role == :start { path.reversed() } else { path })
  if label.role != :middle and distance(area_of(rect), true_half) <= own {
    return "is in the wrong half"
  }

  // Rounding moves the midpoint by up to 0.71.
  if label.role != :middle and path is [start, end] {
    (own_end, other_end) = if label.role == :start { (start, end) } else { (end, start) }
    if area_of(rect).corners().any(dot => apart(dot, own_end) > apart(dot, other_end) + 1.42) {
      return "is partly nearer to the other end"
    }
  }

  none
}

fn obstruction(
  diagram: Diagram,
  options: Options,
  layout: Layout,
  at: Size,
  setting: Setting,
  area: Area,
) -> Text? {
  if diagram.boxes.any(box => are_close(area, box, options.padding)) { return "covers a box" }
  for other, outcome in layout.outcomes {
    if other != at and rect_of(outcome) is some(taken) and are_close(area, taken, options.padding) {
      return "covers another"
    }
  }

  if setting.others.any(path => is_within(area, path, options.gap + 2 + options.clearance)) {
    return "is too near another line"
  }

  for label in setting.labels {
    if half_fault(label, diagram.lines[label.line], options, area) is some(text) { return text }
  }

  none
}

fn half_fault(label: Label, line: Line, options: Options, area: Area) -> Text? {
  if label.role == :middle { return none }
  (first, second) = rounded_halves(line)
  (own, wrong) = if label.role == :start {
    (first, second)
  } else {
    (second.reversed(), first.reversed())
  }

  if is_within(area, wrong, options.gap + 3) { return "is in the wrong half" }
  if reaches_past(area, own, wrong[wrong.size - 1]) { "reaches past the midpoint" } else { none }
}

// Whether an area goes farther toward the other end than a half does, if that's farthest at its
// midpoint. The half is given from its own end, and is compared in whole numbers, to settle ties.
fn reaches_past(area: Area, half: [Dot], other_end: Dot) -> Bool {
  midpoint = half[half.size - 1]
  (across, down) = (other_end.x - half[0].x, other_end.y - half[0].y)
  doubles_back = half.any(dot => {
    whole(dot.x - midpoint.x) * whole(across) + whole(dot.y - midpoint.y) * whole(down) > 0
  })

  not doubles_back and area.corners().any(dot => {
    (dot.x - midpoint.x) * across + (dot.y - midpoint.y) * down > tolerance * across.hypot(down)
  })
}

fn is_within(area: Area, path: [Dot], limit: Int) -> Bool {
  distance(area, path) < F64(limit) - tolerance
}

fn are_close(a: Area, rect: Rect, padding: Int) -> Bool {
  b = area_of(rect)
  max(max(a.left - b.right, b.left - a.right), max(a.top - b.bottom, b.top - a.bottom))
    < F64(padding) - tolerance
}

pub fn first_half(path: [Dot]) -> List<Dot> {
  var left = 0.0
  for i in 1..path.size { left += apart(path[i - 1], path[i]) / 2.0 }
  for i in 1..path.size {
    length = apart(path[i - 1], path[i])
    if length > left {
      return path[..i] + [mix(path[i - 1], path[i], left / length)]
    }

    left -= length
  }

  path
}

// This is in whole numbers, since a float can't tell which way a near tie rounds.
fn rounded_halves(line: Line) -> (List<Dot>, List<Dot>) {
  lengths =
    List.filled_by(line.points.size - 1, i => millionths(line.points[i], line.points[i + 1]))
  var twice_left = lengths.sum()
  for i, length in lengths {
    if twice_left < 2 * length {
      (a, b, path) = (line.points[i], line.points[i + 1], dots(line))
      midpoint = Dot {
        x: F64((twice_left * (b.x - a.x) + length).floor_div(2 * length) + a.x),
        y: F64((twice_left * (b.y - a.y) + length).floor_div(2 * length) + a.y),
      }

      return (path[..i + 1] + [midpoint], [midpoint] + path[i + 1..])
    }

    twice_left -= 2 * length
  }

  (dots(line), dots(line))
}

fn millionths(a: Point, b: Point) -> i128 {
  squared = i128((b.x - a.x).pow(2) + (b.y - a.y).pow(2)) * 1_000_000_000_000
  var root: i128 = 0
  for bit in reverse 0..50 {
    guess = root + (1 << bit)
    if guess * guess <= squared { root = guess }
  }

  root
}
