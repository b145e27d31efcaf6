// The boxes and lines of a diagram, which never move, and the rules that they set for a label.
part proofs/scene

import ./diagram { Diagram, Label, Line, Options }
import ./geometry {
  Bounds, Distance, Divider, Fraction, Length, Rect, Segment, near_segment_meets_piece,
}
import ./index { Index }
import ./outline { look_like, leg_is_on_line }
import ./route { Route }
import ./rules

// The point on a label's own line that it sits beside.
pub data Anchor { leg: Size, at: Fraction }

// Something that a label has to stay away from.
pub type Obstacle = area(Rect, Length) | stroke(Segment, Distance) | beyond(Divider)

// One piece of a line's leg. It's indexed by the piece, and then measured by the whole leg.
data Stroke { line: Size, leg: Segment, piece: Distance, count: Distance } where piece < count

// More pieces than this cost more to search than they save.
const most_pieces = 16

pub type Scene {
  pub readonly diagram: Diagram,
  pub readonly options: Options,
  pub readonly routes: List<Route>,
  label_counts: List<Size>,
  strokes: List<Stroke>,
  box_index: Index,
  stroke_index: Index,
}
  claim @routes.size == @diagram.lines.size
  claim every at, route in @routes { route.follows(@diagram.lines[at]) }
  claim every label in @diagram.labels { 0 <= label.line < @routes.size }
  claim every at, line in @diagram.lines { lead_to_line(@strokes, at, line) }
  claim every stroke in @strokes { stroke.is_on_its_line(@diagram.lines) }
  claim @box_index.count() == @diagram.boxes.size and @stroke_index.count() == @strokes.size
  claim every at, box in @diagram.boxes { @box_index.area_of(at) == box.bounds() }
  claim every at, stroke in @strokes { @stroke_index.area_of(at) == stroke.bounds() }

pub fn Obstacle.blocks(self, rect: Rect) -> Bool {
  claim result == @covers(rect)

  match self {
    :area(area, padding) => area.crowds(rect, padding)
    :stroke(segment, distance) => not segment.keeps_away(rect, distance)
    :beyond(divider) => divider.is_passed_by(rect.bounds())
  }
}

pub fn Scene.new(diagram: Diagram, options: Options) -> Scene {
  require diagram.problem() is none

  claim result.diagram == diagram and result.options == options

  routes = diagram.lines.map(Route.of)
  var strokes = List<Stroke>()
  for at, route in routes {
    legs = route.outline.legs()
    added = strokes_of(at, legs, options)
    proof pieces_follow_line(added, at, legs, diagram.lines, options)
    strokes.append(added)
  }

  var label_counts = List<Size>.filled(routes.size, 0)
  for label in diagram.labels { label_counts[label.line] += 1 }

  Scene {
    diagram,
    options,
    routes,
    label_counts,
    strokes,
    box_index: Index.of(diagram.boxes.map(box => box.bounds())),
    stroke_index: Index.of(strokes.map(stroke => stroke.bounds())),
  }
}

fn strokes_of(line: Size, legs: [Segment], options: Options) -> List<Stroke> {
  claim every stroke in result { stroke.line == line and legs.has(stroke.leg) }
  claim every leg in legs { has_pieces(result, line, leg, piece_count(leg, options)) }

  var strokes = List<Stroke>()
  for at, leg in legs {
    invariant every done in legs[..at] {
      has_pieces(strokes, line, done, piece_count(done, options))
    }

    count = piece_count(leg, options)
    pieces = List.filled_by(count, piece => Stroke { line, leg, piece, count })
    prove has_pieces(pieces, line, leg, count)
    strokes.append(pieces)
  }

  strokes
}

// The bounds of a long slanting leg are mostly empty, and would meet searches from far away. So
// it's cut into pieces, which are kept much larger than the distance that a label has to keep.
fn piece_count(leg: Segment, options: Options) -> Distance {
  thickness = min((leg.to.x - leg.from.x).abs(), (leg.to.y - leg.from.y).abs())
  (thickness / (16 * options.berth())).clamp(1, most_pieces)
}

fn Stroke.bounds(self) -> Bounds { @leg.piece_bounds(@piece, @count) }

// Returns something that keeps a label out of a rectangle, if anything does.
pub fn Scene.obstacle(self, label: Label, rect: Rect) -> Obstacle? {
  require 0 <= label.line < @routes.size

  claim if result is none
      and rules.comes_within(@diagram.lines[label.line], rect, @options.gap + 2) {
    @allows(label, rect)
  }

  claim if result is some(found) { found.covers(rect) and @upholds(label, found) }

  @box_in_way(rect)
    else @line_in_way(rect, line => line == label.line, @options.gap, @options.berth())
    else @wrong_half_in_way(label, rect)
}

// Whether a label is within reach of its anchor, or of any point of its line if it has none.
pub fn Scene.is_beside_line(self, label: Label, rect: Rect, anchor: Anchor?) -> Bool {
  require 0 <= label.line < @routes.size

  claim if result {
    rules.comes_within(@diagram.lines[label.line], rect, @options.gap + 2)
  }

  claim if anchor is none and @allows(label, rect) { result }

  route = @routes[label.line]
  reach = @options.reach()
  if anchor is some(point) {
    leg = route.outline.leg(point.leg)
    proof leg_is_on_line(route.outline, @diagram.lines[label.line], point.leg, rect, reach)
    return leg.is_near_at(point.at, rect, reach)
  }

  route.segments.any(segment => not segment.keeps_away(rect, reach))
}

// How many labels a line has.
pub fn Scene.label_count(self, line: Int) -> Size { @label_counts[line] }

// Whether a line that isn't the label's own is within twice the distance that it has to keep.
pub fn Scene.has_other_line_near(self, label: Label, rect: Rect) -> Bool {
  @line_in_way(rect, line => line == label.line, 0, @options.wide_berth()) is not none
}

// Returns a leg that's too near a rectangle, which has to keep one distance from its own lines and
// another from the rest. Nothing is nearer than 0.
pub fn Scene.line_in_way(
  self,
  rect: Rect,
  is_own: pure fn(Size) -> Bool,
  from_own: Distance,
  from_others: Distance,
) -> Obstacle? {
  require from_own <= from_others

  claim if result is none {
    every at, line in @diagram.lines {
      not rules.comes_within(line, rect, if is_own(at) { from_own } else { from_others })
    }
  }

  claim if result is some(found) {
    found.covers(rect) and any at, line in @diagram.lines {
      every other: Rect {
        if found.covers(other) {
          rules.comes_within(line, other, if is_own(at) { from_own } else { from_others })
        }
      }
    }
  }

  at = try @stroke_index.find(rect.bounds(from_others), found => {
    stroke = @strokes[found]
    not stroke.leg.keeps_away(rect, if is_own(stroke.line) { from_own } else { from_others })
  })

  stroke = @strokes[at]
  :stroke(stroke.leg, if is_own(stroke.line) { from_own } else { from_others })
}

pub fn Scene.box_in_way(self, rect: Rect) -> Obstacle? {
  claim if result is none {
    every box in @diagram.boxes { rules.are_apart(rect, box, @options.padding) }
  }

  claim if result is some(found) {
    found.covers(rect) and any box in @diagram.boxes { found == :area(box, @options.padding) }
  }

  (boxes, padding) = (@diagram.boxes[..], @options.padding)
  box = try @box_index.find(rect.bounds(padding), found => boxes[found].crowds(rect, padding))
  :area(boxes[box], padding)
}

pub fn Scene.wrong_half_in_way(self, label: Label, rect: Rect) -> Obstacle? {
  require 0 <= label.line < @routes.size

  claim if result is none {
    rules.is_in_its_half(rect, label, @diagram.lines[label.line], @options)
  }

  claim if result is some(found) {
    found.covers(rect) and every other: Rect {
      not (found.covers(other)
        and rules.is_in_its_half(other, label, @diagram.lines[label.line], @options))
    }
  }

  spec midpoint = @routes[label.line].midpoint
  prove every other: Rect {
    if rules.is_in_its_half(other, label, @diagram.lines[label.line], @options) {
      not rules.reaches_past(other, label.role, @diagram.lines[label.line], midpoint)
        and every segment in rules.wrong_half(@diagram.lines[label.line], midpoint, label.role) {
          not segment.comes_within(other, @options.gap + 3)
        }
    }
  } by {
    rules.keeps_from_half(other, label, @diagram.lines[label.line], @options, midpoint)
  }

  distance = @options.reach() + 1  // The extra unit allows for the rounded midpoint.
  route = @routes[label.line]
  near = route.wrong_half(label.role).first_where(segment => not segment.keeps_away(rect, distance))
  if near is some(segment) { return :stroke(segment, distance) }

  divider = try route.divider(label.role)
  if divider.is_passed_by(rect.bounds()) { :beyond(divider) } else { none }
}

pub spec fn Scene.allows(self, label: Label, rect: Rect) -> Bool {
  rules.is_allowed(rect, label, @diagram, @options)
}

// Whether the rules keep a label out of every place that an obstacle does.
pub spec fn Scene.upholds(self, label: Label, obstacle: Obstacle) -> Bool {
  every rect: Rect { not (obstacle.covers(rect) and @allows(label, rect)) }
}

pub spec fn Obstacle.covers(self, rect: Rect) -> Bool {
  match self {
    :area(area, padding) => not rules.are_apart(rect, area, padding)
    :stroke(segment, distance) => segment.comes_within(rect, distance)
    :beyond(divider) => divider.is_passed_by(rect.bounds())
  }
}

// An obstacle is convex, so a label can't slide out of one and back into it.
pub proof fn covers_between(obstacle: Obstacle, a: Rect, rect: Rect, b: Rect) {
  require rect.is_between(a, b), obstacle.covers(a), obstacle.covers(b)
  claim obstacle.covers(rect)

  if obstacle is :stroke(segment, distance) { geometry.near_between(segment, a, rect, b, distance) }
}
