// The rules, written from the spec as plainly as can be. It calls none of the package's code.
import link_labels { Diagram, Label, Layout, Line, Options, Outcome, Point, Rect, Role }

data Dot { x: F64, y: F64 }

const tolerance = 1e-6

pub fn rect_of(outcome: Outcome) -> Rect? {
  match outcome {
    :placed(rect) => rect
    :keyed(key) => key.rect
    :unplaced => none
  }
}

pub fn key_width(number: Int, options: Options) -> Int {
  options.key_size + ("{number}".size - 1) * options.digit_width
}

// Says what's wrong with a layout, if anything is.
pub fn fault(diagram: Diagram, options: Options, layout: Layout) -> Text? {
  if layout.outcomes.size != diagram.labels.size { return "a label has no outcome" }
  if not (layout.legend + layout.unplaced).all(at => at < diagram.labels.size) {
    return "a listed label doesn't exist"
  }

  for at, label in diagram.labels {
    listed =
      (layout.legend.count(other => other == at), layout.unplaced.count(other => other == at))
    is_accounted_for = match layout.outcomes[at] {
      :placed(rect) => listed == (0, 0) and (rect.width, rect.height) == (label.width, label.height)
      :keyed(key) => listed == (1, 0)
        and layout.legend.get(key.number - 1) == at
        and (key.rect.width, key.rect.height) == (key_width(key.number, options), options.key_size)
      :unplaced => listed == (0, 1)
    }

    if not is_accounted_for { return "label {at} isn't accounted for exactly once" }
    rect = rect_of(layout.outcomes[at]) else continue
    if place_fault(diagram, options, layout, at, rect) is some(text) { return "label {at} {text}" }
  }

  none
}

// A place of some size that a label could still take, beside a level or upright segment.
pub fn missed_spot(
  diagram: Diagram,
  options: Options,
  layout: Layout,
  at: Size,
  width: Int,
  height: Int,
) -> Rect? {
  points = diagram.lines[diagram.labels[at].line].points
  for i in 1..points.size {
    (a, b) = (points[i - 1], points[i])
    if (a.x == b.x) == (a.y == b.y) { continue }
    for step in 0..=(b.x - a.x).abs() + (b.y - a.y).abs() {
      x = a.x + step * (b.x - a.x).sign()
      y = a.y + step * (b.y - a.y).sign()
      corners = if a.y == b.y {
        [(x - width / 2, y - options.gap - height), (x - width / 2, y + options.gap)]
      } else {
        [(x - options.gap - width, y - height / 2), (x + options.gap, y - height / 2)]
      }

      for (left, top) in corners {
        rect = Rect { x: left, y: top, width, height }
        if place_fault(diagram, options, layout, at, rect) is none { return rect }
      }
    }
  }

  none
}

fn place_fault(diagram: Diagram, options: Options, layout: Layout, at: Size, rect: Rect) -> Str? {
  if diagram.boxes.any(box => are_close(rect, box, options.padding)) { return "covers a box" }
  for other, outcome in layout.outcomes {
    if other != at and rect_of(outcome) is some(taken) and are_close(rect, taken, options.padding) {
      return "covers another"
    }
  }

  label = diagram.labels[at]
  own = distance(rect, dots(diagram.lines[label.line]))
  if not (F64(options.gap) - tolerance <= own < F64(options.gap + 2)) {
    return "isn't beside its line"
  }

  for other, line in diagram.lines {
    if other != label.line and is_within(rect, dots(line), options.gap + 2 + options.clearance) {
      return "is too near another line"
    }
  }

  // The limit is measured from the rounded midpoint, but a reader goes by the true one.
  path = dots(diagram.lines[label.line])
  (first, second) = rounded_halves(diagram.lines[label.line])
  (true_half, rounded_half) = match label.role {
    :start => (first_half(path.reversed()), second)
    :middle => return none
    :end => (first_half(path), first)
  }

  is_too_near = distance(rect, true_half) <= own or is_within(rect, rounded_half, options.gap + 3)
  if is_too_near { "is in the wrong half" } else { none }
}

fn is_within(rect: Rect, path: [Dot], limit: Int) -> Bool {
  distance(rect, path) < F64(limit) - tolerance
}

fn are_close(a: Rect, b: Rect, padding: Int) -> Bool {
  max(a.x - b.x - b.width, b.x - a.x - a.width) < padding
    and max(a.y - b.y - b.height, b.y - a.y - a.height) < padding
}

fn dots(line: Line) -> List<Dot> {
  line.points.map(point => Dot { x: F64(point.x), y: F64(point.y) })
}

fn apart(a: Dot, b: Dot) -> F64 { (a.x - b.x).hypot(a.y - b.y) }

fn mix(a: Dot, b: Dot, share: F64) -> Dot {
  Dot { x: a.x + (b.x - a.x) * share, y: a.y + (b.y - a.y) * share }
}

fn first_half(path: [Dot]) -> List<Dot> {
  var left = 0.0
  for i in 1..path.size { left += apart(path[i - 1], path[i]) / 2.0 }
  for i in 1..path.size {
    length = apart(path[i - 1], path[i])
    if length > left {
      return path[..i] + [mix(path[i - 1], path[i], left / length)]
    }

    left -= length
  }

  path
}

// This is in whole numbers, since a float can't tell which way a near tie rounds.
fn rounded_halves(line: Line) -> (List<Dot>, List<Dot>) {
  lengths =
    List.filled_by(line.points.size - 1, i => millionths(line.points[i], line.points[i + 1]))
  var twice_left = lengths.sum()
  for i, length in lengths {
    if twice_left < 2 * length {
      (a, b, path) = (line.points[i], line.points[i + 1], dots(line))
      midpoint = Dot {
        x: F64((twice_left * (b.x - a.x) + length).floor_div(2 * length) + a.x),
        y: F64((twice_left * (b.y - a.y) + length).floor_div(2 * length) + a.y),
      }

      return (path[..i + 1] + [midpoint], [midpoint] + path[i + 1..])
    }

    twice_left -= 2 * length
  }

  (dots(line), dots(line))
}

fn millionths(a: Point, b: Point) -> i128 {
  squared = i128((b.x - a.x).pow(2) + (b.y - a.y).pow(2)) * 1_000_000_000_000
  var root: i128 = 0
  for bit in reverse 0..50 {
    guess = root + (1 << bit)
    if guess * guess <= squared { root = guess }
  }

  root
}

// The distance to a rectangle falls and then rises along a segment, so a ternary search finds it.
fn distance(rect: Rect, path: [Dot]) -> F64 {
  var least = F64.infinity()
  for i in 1..path.size {
    var low = path[i - 1], high = path[i]
    while apart(low, high) > tolerance / 4.0 {
      (a, b) = (mix(low, high, 1.0 / 3.0), mix(low, high, 2.0 / 3.0))
      if dot_distance(rect, a) < dot_distance(rect, b) { high = b } else { low = a }
    }

    least = min(least, min(dot_distance(rect, low), dot_distance(rect, high)))
  }

  least
}

fn dot_distance(rect: Rect, dot: Dot) -> F64 {
  x = dot.x.clamp(F64(rect.x), F64(rect.x + rect.width))
  y = dot.y.clamp(F64(rect.y), F64(rect.y + rect.height))
  apart(dot, Dot { x, y })
}
