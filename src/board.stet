// A diagram and the labels that have been put on it so far. This module has the rules for where a
// label may go, and no search can get past them.
import ./diagram { Diagram, Label, Options }
import ./geometry { Distance, Fraction, Length, Rect, Segment }
import ./index { Index }
import ./route { Route }

// The point on a label's own line that it sits beside.
pub data Anchor { segment: Size, at: Fraction }

pub data Placement { rect: Rect, anchor: Anchor, cost: Int = 0 }

// Something that a label has to stay away from.
pub type Obstacle = area(Rect, Length) | stroke(Segment, Distance)

data Stroke { line: Size, segment: Segment }

pub type Board {
  pub readonly options: Options,
  pub readonly labels: List<Label>,
  pub readonly routes: List<Route>,
  pub readonly placements: List<Placement?>,
  boxes: List<Rect>,
  strokes: List<Stroke>,
  box_index: Index,
  stroke_index: Index,
  label_index: Index,
}

pub fn Obstacle.blocks(self, rect: Rect) -> Bool {
  match self {
    :area(area, padding) => area.crowds(rect, padding)
    :stroke(segment, distance) => not segment.keeps_away(rect, distance)
  }
}

pub fn Board.new(diagram: Diagram, options: Options) -> Board {
  require diagram.problem() is none

  routes = diagram.lines.map(Route.of)
  var strokes = List<Stroke>()
  for line, route in routes {
    for segment in route.segments { strokes.push(Stroke { line, segment }) }
  }

  label_homes = diagram.labels.map(label => routes[label.line].home(label.role).bounds())
  Board {
    options,
    labels: diagram.labels,
    routes,
    placements: List.filled(diagram.labels.size, none),
    boxes: diagram.boxes,
    strokes,
    box_index: Index.of(diagram.boxes.map(box => box.bounds())),
    stroke_index: Index.of(strokes.map(stroke => stroke.segment.bounds())),
    label_index: Index.expecting(label_homes),
  }
}

// Puts a label, or its key, in a place that a search has found to be free. It may be a move.
pub fn Board.put(edit self, label: Size, placement: Placement) {
  if not @is_beside_line(label, placement) or @obstacle(label, placement.rect) is not none {
    panic("a search chose a place that breaks the rules")
  }

  @placements[label] = placement
  @label_index.put(label, placement.rect.bounds())
}

pub fn Board.remove(edit self, label: Size) { @placements[label] = none }

// The labels that aren't on the board, in order.
pub fn Board.missing_labels(self) -> List<Size> {
  var missing = List<Size>()
  for label, placement in @placements {
    if placement is none { missing.push(label) }
  }

  missing
}

// Returns something that keeps a label out of a rectangle, if anything does.
pub fn Board.obstacle(self, label: Size, rect: Rect) -> Obstacle? {
  other = @label_in_way(label, rect) else return @fixed_obstacle(label, rect)
  :area(@placement(other).rect, @options.padding)
}

// The same, if there were no other labels.
pub fn Board.fixed_obstacle(self, label: Size, rect: Rect) -> Obstacle? {
  @box_in_way(rect) else @line_in_way(label, rect) else @wrong_half_in_way(label, rect)
}

// Returns another label that's too near a rectangle, if there is one.
pub fn Board.label_in_way(self, label: Size, rect: Rect) -> Size? {
  padding = @options.padding
  @label_index.find(rect.bounds(padding), found => {
    found != label and @placements[found] is some(placed) and placed.rect.crowds(rect, padding)
  })
}

// Where a label that's on the board is.
pub fn Board.placement(self, label: Size) -> Placement {
  @placements[label] else panic("the label is on the board")
}

// Whether a line that isn't the label's own is within twice the distance that it has to keep.
pub fn Board.has_other_line_near(self, label: Size, rect: Rect) -> Bool {
  distance = 2 * (@options.reach() + @options.clearance)
  other = @stroke_index.find(rect.bounds(distance), found => {
    stroke = @strokes[found]
    stroke.line != @labels[label].line and not stroke.segment.keeps_away(rect, distance)
  })

  other is not none
}

fn Board.is_beside_line(self, label: Size, placement: Placement) -> Bool {
  segment = @routes[@labels[label].line].segments[placement.anchor.segment]
  segment.is_near_at(placement.anchor.at, placement.rect, @options.reach())
}

fn Board.box_in_way(self, rect: Rect) -> Obstacle? {
  padding = @options.padding
  box = try @box_index.find(rect.bounds(padding), found => @boxes[found].crowds(rect, padding))
  :area(@boxes[box], padding)
}

fn Board.line_in_way(self, label: Size, rect: Rect) -> Obstacle? {
  own_line = @labels[label].line
  far = @options.reach() + @options.clearance
  at = try @stroke_index.find(rect.bounds(far), found => {
    stroke = @strokes[found]
    not stroke.segment.keeps_away(rect, if stroke.line == own_line { @options.gap } else { far })
  })

  :stroke(@strokes[at].segment, if @strokes[at].line == own_line { @options.gap } else { far })
}

fn Board.wrong_half_in_way(self, label: Size, rect: Rect) -> Obstacle? {
  distance = @options.reach() + 1  // The extra unit allows for the rounded midpoint.
  half = @routes[@labels[label].line].wrong_half(@labels[label].role)
  :stroke(try half.first_where(segment => not segment.keeps_away(rect, distance)), distance)
}
