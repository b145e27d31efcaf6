// The boxes and lines of a diagram, which never move, and the rules that they set for a label.
import ./diagram { Diagram, Label, Options }
import ./geometry { Distance, Divider, Fraction, Length, Rect, Segment, near_segment_meets_bounds }
import ./index { Index }
import ./route { Route }
import ./rules

// The point on a label's own line that it sits beside.
pub data Anchor { segment: Size, at: Fraction }

// Something that a label has to stay away from.
pub type Obstacle = area(Rect, Length) | stroke(Segment, Distance) | beyond(Divider)

data Stroke { line: Size, segment: Segment }

pub type Scene {
  pub readonly diagram: Diagram,
  pub readonly options: Options,
  pub readonly routes: List<Route>,
  strokes: List<Stroke>,
  box_index: Index,
  stroke_index: Index,
}
  claim @routes.size == @diagram.lines.size
  claim every at, route in @routes { route.follows(@diagram.lines[at]) }
  claim every label in @diagram.labels { 0 <= label.line < @routes.size }
  claim every line, route in @routes {
    every segment in route.segments { @strokes.has(Stroke { line, segment }) }
  }
  claim every stroke in @strokes {
    stroke.line < @routes.size and @routes[stroke.line].segments.has(stroke.segment)
  }
  claim @box_index.count() == @diagram.boxes.size and @stroke_index.count() == @strokes.size
  claim every at, box in @diagram.boxes { @box_index.area_of(at) == box.bounds() }
  claim every at, stroke in @strokes { @stroke_index.area_of(at) == stroke.segment.bounds() }

pub fn Obstacle.blocks(self, rect: Rect) -> Bool {
  claim result == @covers(rect)

  match self {
    :area(area, padding) => area.crowds(rect, padding)
    :stroke(segment, distance) => not segment.keeps_away(rect, distance)
    :beyond(divider) => divider.is_passed_by(rect.bounds())
  }
}

pub fn Scene.new(diagram: Diagram, options: Options) -> Scene {
  require diagram.problem() is none

  claim result.diagram == diagram and result.options == options

  routes = diagram.lines.map(Route.of)
  var strokes = List<Stroke>()
  for line, route in routes {
    strokes.append(route.segments.map(segment => Stroke { line, segment }))
  }

  Scene {
    diagram,
    options,
    routes,
    strokes,
    box_index: Index.of(diagram.boxes.map(box => box.bounds())),
    stroke_index: Index.of(strokes.map(stroke => stroke.segment.bounds())),
  }
}

// Returns something that keeps a label out of a rectangle, if anything does.
pub fn Scene.obstacle(self, label: Label, rect: Rect) -> Obstacle? {
  require 0 <= label.line < @routes.size

  claim if result is none
      and rules.comes_within(@diagram.lines[label.line], rect, @options.gap + 2) {
    @allows(label, rect)
  }

  claim if result is some(found) { found.covers(rect) and @upholds(label, found) }

  @box_in_way(rect) else @line_in_way(label, rect) else @wrong_half_in_way(label, rect)
}

pub fn Scene.is_beside_line(self, label: Label, rect: Rect, anchor: Anchor) -> Bool {
  require 0 <= label.line < @routes.size

  claim if result {
    rules.comes_within(@diagram.lines[label.line], rect, @options.gap + 2)
  }

  @routes[label.line].segments[anchor.segment].is_near_at(anchor.at, rect, @options.reach())
}

// Whether a line that isn't the label's own is within twice the distance that it has to keep.
pub fn Scene.has_other_line_near(self, label: Label, rect: Rect) -> Bool {
  distance = 2 * (@options.reach() + @options.clearance)
  other = @stroke_index.find(rect.bounds(distance), found => {
    @strokes[found].line != label.line and not @strokes[found].segment.keeps_away(rect, distance)
  })

  other is not none
}

fn Scene.box_in_way(self, rect: Rect) -> Obstacle? {
  claim if result is none {
    every box in @diagram.boxes { rules.are_apart(rect, box, @options.padding) }
  }

  claim if result is some(found) {
    found.covers(rect) and any box in @diagram.boxes { found == :area(box, @options.padding) }
  }

  (boxes, padding) = (@diagram.boxes[..], @options.padding)
  box = try @box_index.find(rect.bounds(padding), found => boxes[found].crowds(rect, padding))
  :area(boxes[box], padding)
}

fn Scene.line_in_way(self, label: Label, rect: Rect) -> Obstacle? {
  claim if result is none {
    every stroke in @strokes {
      not stroke.segment.comes_within(rect, @distance_to_keep(label, stroke))
    }
  }

  claim if result is some(found) { found.covers(rect) and @upholds(label, found) }

  prove every stroke in @strokes {
    if stroke.segment.comes_within(rect, @distance_to_keep(label, stroke)) {
      stroke.segment.bounds().meets(rect.bounds(@distance_to_keep(label, stroke)))
    }
  } by {
    near_segment_meets_bounds(stroke.segment, rect, @distance_to_keep(label, stroke))
  }

  area = rect.bounds(@options.reach() + @options.clearance)
  at = try @stroke_index.find(area, found => {
    not @strokes[found].segment.keeps_away(rect, @distance_to_keep(label, @strokes[found]))
  })

  :stroke(@strokes[at].segment, @distance_to_keep(label, @strokes[at]))
}

fn Scene.distance_to_keep(self, label: Label, stroke: Stroke) -> Distance {
  if stroke.line == label.line { @options.gap } else { @options.reach() + @options.clearance }
}

fn Scene.wrong_half_in_way(self, label: Label, rect: Rect) -> Obstacle? {
  require 0 <= label.line < @routes.size

  claim if result is none {
    rules.is_in_its_half(rect, label, @diagram.lines[label.line], @options)
  }

  claim if result is some(found) { found.covers(rect) and @upholds(label, found) }

  spec midpoint = @routes[label.line].midpoint
  prove every other: Rect {
    if @allows(label, other) {
      not rules.reaches_past(other, label.role, @diagram.lines[label.line], midpoint)
        and every segment in rules.wrong_half(@diagram.lines[label.line], midpoint, label.role) {
          not segment.comes_within(other, @options.gap + 3)
        }
    }
  } by {
    rules.keeps_from_half(other, label, @diagram.lines[label.line], @options, midpoint)
  }

  distance = @options.reach() + 1  // The extra unit allows for the rounded midpoint.
  route = @routes[label.line]
  near = route.wrong_half(label.role).first_where(segment => not segment.keeps_away(rect, distance))
  if near is some(segment) { return :stroke(segment, distance) }

  divider = try route.divider(label.role)
  if divider.is_passed_by(rect.bounds()) { :beyond(divider) } else { none }
}

pub spec fn Scene.allows(self, label: Label, rect: Rect) -> Bool {
  rules.is_allowed(rect, label, @diagram, @options)
}

// Whether the rules keep a label out of every place that an obstacle does.
pub spec fn Scene.upholds(self, label: Label, obstacle: Obstacle) -> Bool {
  every rect: Rect { not (obstacle.covers(rect) and @allows(label, rect)) }
}

pub spec fn Obstacle.covers(self, rect: Rect) -> Bool {
  match self {
    :area(area, padding) => not rules.are_apart(rect, area, padding)
    :stroke(segment, distance) => segment.comes_within(rect, distance)
    :beyond(divider) => divider.is_passed_by(rect.bounds())
  }
}

// An obstacle is convex, so a label can't slide out of one and back into it.
pub proof fn covers_between(obstacle: Obstacle, a: Rect, rect: Rect, b: Rect) {
  require rect.is_between(a, b), obstacle.covers(a), obstacle.covers(b)
  claim obstacle.covers(rect)

  if obstacle is :stroke(segment, distance) { geometry.near_between(segment, a, rect, b, distance) }
}
