// The rules for where a label may be, as the claims state them. None of this is compiled, and it
// mustn't be merged with the code in board.stet, which it's there to check.
part proofs/rules

import ./diagram { Diagram, Label, Line, Options, Role }
import ./geometry { Point, Rect, Segment, Share, is_near }
import ./twins { TwinSet, read_the_same }

// All the rules that don't involve another label.
pub spec fn is_allowed(rect: Rect, label: Label, diagram: Diagram, options: Options) -> Bool {
  opaque
  0 <= label.line < diagram.lines.size
    and belongs_to_line(rect, label.line, diagram.lines, options)
    and is_in_its_half(rect, label, diagram.lines[label.line], options)
    and every box in diagram.boxes { are_apart(rect, box, options.padding) }
}

// The same for a label that stands for a set of twins. The trunk is its own line, and the others
// are the branches and the lines outside the set.
pub spec fn is_allowed_on_trunk(
  rect: Rect,
  set: TwinSet,
  diagram: Diagram,
  options: Options,
) -> Bool {
  opaque
  belongs_to_line(rect, 0, [set.fork.trunk] + set.fork.branches, options)
    and avoids_outsiders(rect, set, diagram, options)
    and is_in_every_half(rect, set, diagram, options)
    and every box in diagram.boxes { are_apart(rect, box, options.padding) }
}

pub spec fn avoids_outsiders(rect: Rect, set: TwinSet, diagram: Diagram, options: Options) -> Bool {
  every at, line in diagram.lines {
    has_twin_on(at, set, diagram)
      or not comes_within(line, rect, options.gap + 2 + options.clearance)
  }
}

pub spec fn has_twin_on(line: Int, set: TwinSet, diagram: Diagram) -> Bool {
  any twin in set.labels {
    twin < diagram.labels.size and diagram.labels[twin].line == line
  }
}

pub spec fn is_in_every_half(rect: Rect, set: TwinSet, diagram: Diagram, options: Options) -> Bool {
  every twin in set.labels {
    diagram.labels.get(twin) is some(label)
      and diagram.lines.get(label.line) is some(line)
      and is_in_its_half(rect, label, line, options)
  }
}

// A label is from `gap` to `gap + 2` away from its own line, and every other line is farther off
// than that by the clearance.
pub spec fn belongs_to_line(rect: Rect, own: Int, lines: [Line], options: Options) -> Bool {
  every at, line in lines {
    if at == own {
      comes_within(line, rect, options.gap + 2) and not comes_within(line, rect, options.gap)
    } else {
      not comes_within(line, rect, options.gap + 2 + options.clearance)
    }
  }
}

// Whatever the options are, a reader can't be misled. No line touches the label, and its own line
// is reached before any other is.
pub proof fn no_line_is_mistaken(rect: Rect, own: Size, lines: [Line], options: Options) {
  require own < lines.size, belongs_to_line(rect, own, lines, options)

  claim every line in lines { not comes_within(line, rect, 1) }
  claim any distance: Int {
    every at, line in lines { comes_within(line, rect, distance) == (at == own) }
  }

  // What's within one distance is within a larger one.
  prove every segment: Segment {
    (if segment.comes_within(rect, 1) { segment.comes_within(rect, options.gap) })
      and (if segment.comes_within(rect, options.gap) {
        segment.comes_within(rect, options.gap + 2)
      })
      and if segment.comes_within(rect, options.gap + 2) {
        segment.comes_within(rect, options.gap + 2 + options.clearance)
      }
  }
}

// Either a line is well away from a label that isn't its own, or it has a label that says the same
// and could be right there.
pub spec fn is_true_of(
  at: Int,
  rect: Rect,
  label: Label,
  diagram: Diagram,
  options: Options,
) -> Bool {
  line = diagram.lines.get(at) else return false
  if at != label.line and not comes_within(line, rect, options.gap + 2 + options.clearance) {
    return true
  }

  comes_within(line, rect, options.gap + 2)
    and not comes_within(line, rect, options.gap)
    and any own in diagram.labels {
      own.line == at
        and (own == label or read_the_same(own, label, diagram.lines))
        and is_in_its_half(rect, own, line, options)
    }
}

// A start or end label is at least `gap + 3` from the other half, which is a unit farther than its
// own line can be. None of it reaches past the midpoint, either.
pub spec fn is_in_its_half(rect: Rect, label: Label, line: Line, options: Options) -> Bool {
  any midpoint: Midpoint {
    is_midpoint(line, midpoint)
      and not reaches_past(rect, label.role, line, midpoint)
      and every segment in wrong_half(line, midpoint, label.role) {
        not segment.comes_within(rect, options.gap + 3)
      }
  }
}

// Whether a label goes farther toward the other end than the midpoint does. That doesn't count if
// its own half does so too, and then doubles back, since the label has to be able to follow it.
pub spec fn reaches_past(rect: Rect, role: Role, line: Line, midpoint: Midpoint) -> Bool {
  stops_at(midpoint, role, line) and any x in [rect.x, rect.x + rect.width] {
    any y in [rect.y, rect.y + rect.height] { is_past(x, y, role, line, midpoint) }
  }
}

// Whether a label's own half has no point that's past the midpoint.
pub spec fn stops_at(midpoint: Midpoint, role: Role, line: Line) -> Bool {
  every at, point in line.points {
    if (at <= midpoint.segment) == (role == :start) {
      not is_past(point.x, point.y, role, line, midpoint)
    }
  }
}

pub spec fn is_past(x: Int, y: Int, role: Role, line: Line, midpoint: Midpoint) -> Bool {
  match role {
    :start => progress(line, x, y) > progress(line, midpoint.point.x, midpoint.point.y)
    :middle => false
    :end => progress(line, x, y) < progress(line, midpoint.point.x, midpoint.point.y)
  }
}

// This grows in the direction that leads straight from a line's start to its end.
pub spec fn progress(line: Line, x: Int, y: Int) -> Int {
  (start, end) = (segment_of(line, 0).from, segment_of(line, line.points.size - 2).to)
  (end.x - start.x) * x + (end.y - start.y) * y
}

// On a straight line at any slope, every point of a start label comes before every point of an end
// label, so a reader can't get them the wrong way around.
pub proof fn ends_are_never_swapped(
  start: Rect,
  end: Rect,
  label: Label,
  line: Line,
  options: Options,
) {
  require line.points.size == 2
  require is_in_its_half(start, Label { ..label, role: :start }, line, options)
  require is_in_its_half(end, Label { ..label, role: :end }, line, options)

  claim every early: (Int, Int) {
    every late: (Int, Int) {
      if holds(start, early.0, early.1) and holds(end, late.0, late.1) {
        progress(line, early.0, early.1) <= progress(line, late.0, late.1)
      }
    }
  }

  // The midpoint is between them.
  prove every midpoint: Midpoint {
    if is_midpoint(line, midpoint) {
      is_before(start, :start, line, midpoint) and is_before(end, :end, line, midpoint)
    }
  } by {
    keeps_from_half(start, Label { ..label, role: :start }, line, options, midpoint)
    keeps_from_half(end, Label { ..label, role: :end }, line, options, midpoint)

    // A straight line's halves never double back, so neither label is let past it.
    straight_half_stops(start, :start, line, midpoint)
    straight_half_stops(end, :end, line, midpoint)
  }
}

spec fn holds(rect: Rect, x: Int, y: Int) -> Bool {
  rect.x <= x <= rect.x + rect.width and rect.y <= y <= rect.y + rect.height
}

// However the midpoint was rounded, a reader can't take a label for the other end's. Its line comes
// within `gap + 2` of it, and no point that does so is on the wrong side of halfway.
pub proof fn no_end_is_mistaken(rect: Rect, label: Label, line: Line, options: Options) {
  require is_in_its_half(rect, label, line, options)

  claim every at in 0..line.points.size - 1 {
    every share: Share {
      if is_near(segment_of(line, at), share, rect, options.gap + 2) {
        is_on_side_of(label.role, line, at, share)
      }
    }
  } by {
    near_point_is_on_its_side(rect, label, line, options, at, share)
  }
}

spec fn is_on_side_of(role: Role, line: Line, at: Int, share: Share) -> Bool {
  // Both are multiplied by share.whole.
  behind = length_to(line, at) * share.whole + segment_of(line, at).true_length() * share.part
  ahead = length_of(line) * share.whole - behind
  match role {
    :start => behind <= ahead
    :middle => true
    :end => behind >= ahead
  }
}

// Where a line is cut in two, and which of its segments is cut.
pub data Midpoint { segment: Size, point: Point }

// Halfway by length, rounded to whole coordinates. A line of no length is cut at its end.
pub spec fn is_midpoint(line: Line, midpoint: Midpoint) -> Bool {
  (at, length) = (midpoint.segment, length_of(line))
  at < line.points.size - 1
    and 2 * length_to(line, at) <= length
    and (length < 2 * length_to(line, at + 1) or at == line.points.size - 2)
    and is_nearest_to(midpoint.point, segment_of(line, at), length - 2 * length_to(line, at))
}

// Whether a point is what you get by going some way along a segment and rounding. A half rounds up.
pub spec fn is_nearest_to(point: Point, segment: Segment, twice_distance: Int) -> Bool {
  (from, to, length) = (segment.from, segment.to, segment.true_length())
  if length == 0 { return point == from }
  -length < 2 * length * (point.x - from.x) - twice_distance * (to.x - from.x) <= length
    and -length < 2 * length * (point.y - from.y) - twice_distance * (to.y - from.y) <= length
}

pub spec fn wrong_half(line: Line, midpoint: Midpoint, role: Role) -> [Segment] {
  match role {
    :start => second_half(line, midpoint)
    :middle => []
    :end => first_half(line, midpoint)
  }
}

pub spec fn first_half(line: Line, midpoint: Midpoint) -> [Segment] {
  range_list(0, midpoint.segment).map(at => segment_of(line, at))
    + [Segment { ..segment_of(line, midpoint.segment), to: midpoint.point }]
}

pub spec fn second_half(line: Line, midpoint: Midpoint) -> [Segment] {
  [Segment { ..segment_of(line, midpoint.segment), from: midpoint.point }]
    + range_list(midpoint.segment + 1, line.points.size - 1).map(at => segment_of(line, at))
}

pub spec fn length_of(line: Line) -> Int { length_to(line, line.points.size - 1) }

// How far along a line one of its points is, in millionths of a unit.
pub spec fn length_to(line: Line, point: Int) -> Int {
  claim result >= 0

  if point <= 0 {
    0
  } else {
    length_to(line, point - 1) + segment_of(line, point - 1).true_length()
  }
}

// No claim depends on the answer for a segment that the line doesn't have.
pub spec fn segment_of(line: Line, at: Int) -> Segment {
  origin = Point { x: 0, y: 0 }
  Segment { from: line.points.get(at) else origin, to: line.points.get(at + 1) else origin }
}

// A spot that's free unless another label is in the way, and that needs no rounding.
pub spec fn is_open_spot(rect: Rect, label: Label, diagram: Diagram, options: Options) -> Bool {
  opaque
  0 <= label.line < diagram.lines.size
    and is_side_spot(rect, diagram.lines[label.line], options.gap)
    and is_allowed(rect, label, diagram, options)
}

pub spec fn is_open_on_trunk(rect: Rect, set: TwinSet, diagram: Diagram, options: Options) -> Bool {
  opaque
  is_side_spot(rect, set.fork.trunk, options.gap)
    and is_allowed_on_trunk(rect, set, diagram, options)
}

// Whether a rectangle faces a line with a side, from exactly `gap` away. Either its middle is
// beside a level or upright segment, or some of it is beside a bend.
pub spec fn is_side_spot(rect: Rect, line: Line, gap: Int) -> Bool {
  any at in 0..line.points.size - 1 {
    lies_along(rect, segment_of(line, at), gap)
      or (is_bend(line, at) and lies_across(rect, line.points[at], gap))
  }
}

// Whether a line turns or doubles back as it leaves one of its points.
pub spec fn is_bend(line: Line, at: Int) -> Bool {
  leaving = segment_of(line, at)
  leaving.from != leaving.to
    and came_from(line, at) is some(before)
    and not goes_straight(before, leaving.from, leaving.to)
}

// The last point before one of a line's points that isn't a repeat of it.
pub spec fn came_from(line: Line, at: Int) -> Point? {
  if at <= 0 { return none }
  arriving = segment_of(line, at - 1)
  if arriving.from != arriving.to { arriving.from } else { came_from(line, at - 1) }
}

pub spec fn goes_straight(a: Point, b: Point, c: Point) -> Bool {
  (b.x - a.x) * (c.y - b.y) == (b.y - a.y) * (c.x - b.x)
    and (b.x - a.x) * (c.x - b.x) + (b.y - a.y) * (c.y - b.y) > 0
}

pub spec fn lies_along(rect: Rect, segment: Segment, gap: Int) -> Bool {
  (from, to) = (segment.from, segment.to)
  if from.y == to.y {
    from.x != to.x
      and is_gap_from(from.y, rect.y, rect.height, gap)
      and min(from.x, to.x) <= rect.x + rect.width / 2 <= max(from.x, to.x)
  } else {
    from.x == to.x
      and is_gap_from(from.x, rect.x, rect.width, gap)
      and min(from.y, to.y) <= rect.y + rect.height / 2 <= max(from.y, to.y)
  }
}

pub spec fn lies_across(rect: Rect, point: Point, gap: Int) -> Bool {
  (is_gap_from(point.y, rect.y, rect.height, gap) and rect.x <= point.x <= rect.x + rect.width)
    or (is_gap_from(point.x, rect.x, rect.width, gap) and rect.y <= point.y <= rect.y + rect.height)
}

spec fn is_gap_from(line: Int, low: Int, size: Int, gap: Int) -> Bool {
  low == line + gap or low + size == line - gap
}

// A label keeps its top left corner, whatever size it was before.
pub spec fn former_rect(label: Label) -> Rect? {
  corner = label.former_place else return none
  Rect { x: corner.x, y: corner.y, width: label.width, height: label.height }
}

// A key is a square, and wider for each digit after the first.
pub spec fn fits_number(width: Int, height: Int, number: Int, options: Options) -> Bool {
  width == options.key_size + (digit_count(number) - 1) * options.digit_width
    and height == options.key_size
}

pub spec fn digit_count(number: Int) -> Int {
  if number < 10 { 1 } else { 1 + digit_count(number / 10) }
}

pub spec fn are_apart(a: Rect, b: Rect, padding: Int) -> Bool {
  a.x + a.width + padding <= b.x
    or b.x + b.width + padding <= a.x
    or a.y + a.height + padding <= b.y
    or b.y + b.height + padding <= a.y
}

pub spec fn comes_within(line: Line, rect: Rect, distance: Int) -> Bool {
  any at in 0..line.points.size - 1 { segment_of(line, at).comes_within(rect, distance) }
}
