// The boxes and lines of a diagram, which never move, and the rules that they set for a label.
import ./diagram { Diagram, Label, Options }
import ./geometry {
  Bounds, Distance, Divider, Fraction, Length, Rect, Segment, near_segment_meets_piece,
}
import ./index { Index }
import ./outline { draw, leg_is_on_line }
import ./route { Route }
import ./rules

// The point on a label's own line that it sits beside.
pub data Anchor { leg: Size, at: Fraction }

// Something that a label has to stay away from.
pub type Obstacle = area(Rect, Length) | stroke(Segment, Distance) | beyond(Divider)

// One piece of a line's straight stretch. It's indexed by the piece, and then measured by the
// whole.
data Stroke { line: Size, segment: Segment, piece: Distance, count: Distance } where piece < count

// More pieces than this cost more to search than they save.
const most_pieces = 16

pub type Scene {
  pub readonly diagram: Diagram,
  pub readonly options: Options,
  pub readonly routes: List<Route>,
  label_counts: List<Size>,
  strokes: List<Stroke>,
  box_index: Index,
  stroke_index: Index,
}
  claim @routes.size == @diagram.lines.size
  claim every at, route in @routes { route.follows(@diagram.lines[at]) }
  claim every label in @diagram.labels { 0 <= label.line < @routes.size }
  claim every line, route in @routes {
    every segment in route.stretches {
      has_pieces(@strokes, line, segment, piece_count(segment, @options))
    }
  }
  claim every stroke in @strokes {
    stroke.line < @routes.size and @routes[stroke.line].stretches.has(stroke.segment)
  }
  claim @box_index.count() == @diagram.boxes.size and @stroke_index.count() == @strokes.size
  claim every at, box in @diagram.boxes { @box_index.area_of(at) == box.bounds() }
  claim every at, stroke in @strokes { @stroke_index.area_of(at) == stroke.bounds() }

pub fn Obstacle.blocks(self, rect: Rect) -> Bool {
  claim result == @covers(rect)

  match self {
    :area(area, padding) => area.crowds(rect, padding)
    :stroke(segment, distance) => not segment.keeps_away(rect, distance)
    :beyond(divider) => divider.is_passed_by(rect.bounds())
  }
}

pub fn Scene.new(diagram: Diagram, options: Options) -> Scene {
  require diagram.problem() is none

  claim result.diagram == diagram and result.options == options

  routes = diagram.lines.map(Route.of)
  var strokes = List<Stroke>()
  for line, route in routes {
    invariant every done in 0..line {
      every segment in routes[done].stretches {
        has_pieces(strokes, done, segment, piece_count(segment, options))
      }
    }

    strokes.append(strokes_of(line, route.stretches, options))
  }

  var label_counts = List<Size>.filled(routes.size, 0)
  for label in diagram.labels { label_counts[label.line] += 1 }

  Scene {
    diagram,
    options,
    routes,
    label_counts,
    strokes,
    box_index: Index.of(diagram.boxes.map(box => box.bounds())),
    stroke_index: Index.of(strokes.map(stroke => stroke.bounds())),
  }
}

fn strokes_of(line: Size, segments: [Segment], options: Options) -> List<Stroke> {
  claim every stroke in result { stroke.line == line and segments.has(stroke.segment) }
  claim every segment in segments {
    has_pieces(result, line, segment, piece_count(segment, options))
  }

  var strokes = List<Stroke>()
  for at, segment in segments {
    invariant every done in segments[..at] {
      has_pieces(strokes, line, done, piece_count(done, options))
    }

    count = piece_count(segment, options)
    pieces = List.filled_by(count, piece => Stroke { line, segment, piece, count })
    prove has_pieces(pieces, line, segment, count)
    strokes.append(pieces)
  }

  strokes
}

// The bounds of a long slanting segment are mostly empty, and would meet searches from far away. So
// it's cut into pieces, which are kept much larger than the distance that a label has to keep.
fn piece_count(segment: Segment, options: Options) -> Distance {
  thickness = min((segment.to.x - segment.from.x).abs(), (segment.to.y - segment.from.y).abs())
  (thickness / (16 * (options.reach() + options.clearance))).clamp(1, most_pieces)
}

fn Stroke.bounds(self) -> Bounds { @segment.piece_bounds(@piece, @count) }

// Returns something that keeps a label out of a rectangle, if anything does.
pub fn Scene.obstacle(self, label: Label, rect: Rect) -> Obstacle? {
  require 0 <= label.line < @routes.size

  claim if result is none
      and rules.comes_within(@diagram.lines[label.line], rect, @options.gap + 2) {
    @allows(label, rect)
  }

  claim if result is some(found) { found.covers(rect) and @upholds(label, found) }

  // Each line is near just what its strokes are.
  prove every line, path in @diagram.lines {
    every distance: Int {
      rules.comes_within(path, rect, distance) == any stroke in @strokes {
        stroke.line == line and stroke.segment.comes_within(rect, distance)
      }
    }
  } by {
    prove @routes[line].follows(path) and draw(@routes[line].stretches, path)
  }

  @box_in_way(rect) else @line_in_way(label, rect) else @wrong_half_in_way(label, rect)
}

// Whether a label is within reach of its anchor, or of any point of its line if it has none.
pub fn Scene.is_beside_line(self, label: Label, rect: Rect, anchor: Anchor?) -> Bool {
  require 0 <= label.line < @routes.size

  claim if result {
    rules.comes_within(@diagram.lines[label.line], rect, @options.gap + 2)
  }

  claim if anchor is none and @allows(label, rect) { result }

  route = @routes[label.line]
  reach = @options.reach()
  if anchor is some(point) {
    leg = route.outline.leg(point.leg)
    proof leg_is_on_line(route.outline, @diagram.lines[label.line], point.leg, rect, reach)
    return leg.is_near_at(point.at, rect, reach)
  }

  route.segments.any(segment => not segment.keeps_away(rect, reach))
}

// How many labels a line has.
pub fn Scene.label_count(self, line: Int) -> Size { @label_counts[line] }

// Whether a line that isn't the label's own is within twice the distance that it has to keep.
pub fn Scene.has_other_line_near(self, label: Label, rect: Rect) -> Bool {
  @segment_near(rect, @options.wide_berth(), line => line != label.line) is not none
}

// Returns a segment that's within some distance of a rectangle, from any of the lines that count.
pub fn Scene.segment_near(
  self,
  rect: Rect,
  distance: Distance,
  counts: pure fn(Size) -> Bool,
) -> Segment? {
  claim if result is none {
    every at, line in @diagram.lines {
      not (counts(at) and rules.comes_within(line, rect, distance))
    }
  }

  claim if result is some(segment) {
    segment.comes_within(rect, distance)
      and any at, route in @routes { counts(at) and route.stretches.has(segment) }
  }

  prove every line, path in @diagram.lines {
    rules.comes_within(path, rect, distance)
      == any segment in @routes[line].stretches { segment.comes_within(rect, distance) }
  } by {
    prove @routes[line].follows(path) and draw(@routes[line].stretches, path)
  }

  prove every line, route in @routes {
    every segment in route.stretches {
      if segment.comes_within(rect, distance) {
        any stroke in @strokes {
          stroke.line == line
            and stroke.segment == segment
            and stroke.bounds().meets(rect.bounds(distance))
        }
      }
    }
  } by {
    prove has_pieces(@strokes, line, segment, piece_count(segment, @options))
    near_segment_meets_piece(segment, piece_count(segment, @options), rect, distance)
  }

  at = try @stroke_index.find(rect.bounds(distance), found => {
    counts(@strokes[found].line) and not @strokes[found].segment.keeps_away(rect, distance)
  })

  @strokes[at].segment
}

pub fn Scene.box_in_way(self, rect: Rect) -> Obstacle? {
  claim if result is none {
    every box in @diagram.boxes { rules.are_apart(rect, box, @options.padding) }
  }

  claim if result is some(found) {
    found.covers(rect) and any box in @diagram.boxes { found == :area(box, @options.padding) }
  }

  (boxes, padding) = (@diagram.boxes[..], @options.padding)
  box = try @box_index.find(rect.bounds(padding), found => boxes[found].crowds(rect, padding))
  :area(boxes[box], padding)
}

fn Scene.line_in_way(self, label: Label, rect: Rect) -> Obstacle? {
  claim if result is none {
    every stroke in @strokes {
      not stroke.segment.comes_within(rect, @distance_to_keep(label, stroke))
    }
  }

  claim if result is some(found) { found.covers(rect) and @upholds(label, found) }

  prove every stroke in @strokes {
    if stroke.segment.comes_within(rect, @distance_to_keep(label, stroke)) {
      any other in @strokes {
        other.line == stroke.line
          and other.segment == stroke.segment
          and other.bounds().meets(rect.bounds(@distance_to_keep(label, stroke)))
      }
    }
  } by {
    count = piece_count(stroke.segment, @options)
    prove has_pieces(@strokes, stroke.line, stroke.segment, count)
    near_segment_meets_piece(stroke.segment, count, rect, @distance_to_keep(label, stroke))
  }

  area = rect.bounds(@options.reach() + @options.clearance)
  at = try @stroke_index.find(area, found => {
    not @strokes[found].segment.keeps_away(rect, @distance_to_keep(label, @strokes[found]))
  })

  :stroke(@strokes[at].segment, @distance_to_keep(label, @strokes[at]))
}

fn Scene.distance_to_keep(self, label: Label, stroke: Stroke) -> Distance {
  if stroke.line == label.line { @options.gap } else { @options.reach() + @options.clearance }
}

pub fn Scene.wrong_half_in_way(self, label: Label, rect: Rect) -> Obstacle? {
  require 0 <= label.line < @routes.size

  claim if result is none {
    rules.is_in_its_half(rect, label, @diagram.lines[label.line], @options)
  }

  claim if result is some(found) {
    found.covers(rect) and every other: Rect {
      not (found.covers(other)
        and rules.is_in_its_half(other, label, @diagram.lines[label.line], @options))
    }
  }

  spec midpoint = @routes[label.line].midpoint
  prove every other: Rect {
    if rules.is_in_its_half(other, label, @diagram.lines[label.line], @options) {
      not rules.reaches_past(other, label.role, @diagram.lines[label.line], midpoint)
        and every segment in rules.wrong_half(@diagram.lines[label.line], midpoint, label.role) {
          not segment.comes_within(other, @options.gap + 3)
        }
    }
  } by {
    rules.keeps_from_half(other, label, @diagram.lines[label.line], @options, midpoint)
  }

  distance = @options.reach() + 1  // The extra unit allows for the rounded midpoint.
  route = @routes[label.line]
  near = route.wrong_half(label.role).first_where(segment => not segment.keeps_away(rect, distance))
  if near is some(segment) { return :stroke(segment, distance) }

  divider = try route.divider(label.role)
  if divider.is_passed_by(rect.bounds()) { :beyond(divider) } else { none }
}

spec fn has_pieces(strokes: [Stroke], line: Size, segment: Segment, count: Distance) -> Bool {
  count > 0
    and strokes.has(Stroke { line, segment, piece: 0, count })
    and every piece in 0..count { strokes.has(Stroke { line, segment, piece, count }) }
}

pub spec fn Scene.allows(self, label: Label, rect: Rect) -> Bool {
  rules.is_allowed(rect, label, @diagram, @options)
}

// Whether the rules keep a label out of every place that an obstacle does.
pub spec fn Scene.upholds(self, label: Label, obstacle: Obstacle) -> Bool {
  every rect: Rect { not (obstacle.covers(rect) and @allows(label, rect)) }
}

pub spec fn Obstacle.covers(self, rect: Rect) -> Bool {
  match self {
    :area(area, padding) => not rules.are_apart(rect, area, padding)
    :stroke(segment, distance) => segment.comes_within(rect, distance)
    :beyond(divider) => divider.is_passed_by(rect.bounds())
  }
}

// An obstacle is convex, so a label can't slide out of one and back into it.
pub proof fn covers_between(obstacle: Obstacle, a: Rect, rect: Rect, b: Rect) {
  require rect.is_between(a, b), obstacle.covers(a), obstacle.covers(b)
  claim obstacle.covers(rect)

  if obstacle is :stroke(segment, distance) { geometry.near_between(segment, a, rect, b, distance) }
}
