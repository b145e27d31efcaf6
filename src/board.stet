// A scene and the labels that have been put on it so far. Every placement goes through `put`, so no
// search can get past the rules.
import ./diagram { Options }
import ./geometry { Rect, Shape }
import ./index { Index }
import ./roster { Roster }
import ./rules
import ./scene { Anchor, Obstacle, Scene }

// A former place wasn't found by following the line, so it has no anchor.
pub data Placement { rect: Rect, anchor: Anchor? = none, cost: Int = 0 }

// `shapes` has the size that each label is to be put down at, which is its own or its key's.
pub type Board {
  pub readonly roster: Roster,
  pub readonly shapes: List<Shape>,
  pub readonly placements: List<Placement?>,
  index: Index,
}
  claim @placements.size == @roster.count() and @index.count() == @placements.size
  claim @shapes.size == @placements.size
  claim every at, placement in @placements {
    if placement is some(placed) {
      @roster.allows(at, placed.rect)
        and placed.rect.shape() == @shapes[at]
        and @index.area_of(at) == placed.rect.bounds()
    }
  }
  claim every i, first in @placements {
    every j, second in @placements {
      if i != j and first is some(a) and second is some(b) {
        rules.are_apart(a.rect, b.rect, @options().padding)
      }
    }
  }

pub fn Board.new(take scene: Scene) -> Board {
  claim identical(result.roster, Roster.new(scene))
  claim every label, shape in result.shapes {
    shape == result.roster.label(label).shape() and result.placements[label] is none
  }

  roster = Roster.new(scene)
  homes =
    List.filled_by(roster.count(), at => roster.route(at).home(roster.label(at).role).bounds())
  shapes = List.filled_by(roster.count(), at => roster.label(at).shape())
  Board { roster, shapes, placements: List.filled(homes.size, none), index: Index.expecting(homes) }
}

// Puts a label, or its key, in a place that a search has found to be free. It may be a move.
pub fn Board.put(edit self, label: Size, placement: Placement) {
  claim identical(@roster, old @roster) and @shapes == old @shapes
  claim label < @placements.size and @placements == (old @placements).with_item_at(label, placement)

  is_beside_line = @roster.is_beside_line(label, placement.rect, placement.anchor)
  has_its_size = placement.rect.shape() == @shapes[label]
  if not is_beside_line or not has_its_size or @obstacle(label, placement.rect) is not none {
    panic("a search chose a place that breaks the rules")
  }

  @placements[label] = placement
  @index.put(label, placement.rect.bounds())
}

pub fn Board.remove(edit self, label: Size) { @placements[label] = none }

// Gives a new size to a label that isn't on the board.
pub fn Board.resize(edit self, label: Size, shape: Shape) {
  require @placements[label] is none

  @shapes[label] = shape
}

pub fn Board.options(self) -> Options { @roster.scene.options }

// Where a label that's on the board is.
pub fn Board.placement(self, label: Size) -> Placement {
  @placements[label] else panic("the label is on the board")
}

// The diagram's labels that have nothing on the board, in order.
pub fn Board.missing_labels(self) -> List<Size> {
  claim every label in result { label < @roster.given_count() }
  claim every i, early in result {
    every j in i + 1..result.size { early < result[j] }
  }

  claim every label in 0..@roster.given_count() {
    result.count_of(label) == Int(@is_missing(label))
  }

  var missing = List<Size>()
  for label in 0..@roster.given_count() {
    invariant every done in missing { done < label }
    invariant every done in 0..label { missing.count_of(done) == Int(@is_missing(done)) }

    if @is_missing(label) { missing.push(label) }
  }

  missing
}

pub fn Board.is_missing(self, label: Size) -> Bool {
  @placements[label] is none and not @is_spoken_for(label)
}

// Whether a label is a twin whose stand-in is on the board.
pub fn Board.is_spoken_for(self, label: Size) -> Bool {
  @roster.stand_in(label) is some(stand_in) and @placements[stand_in] is not none
}

// A label's *source* is the one on the board whose place counts for it. That's the label itself,
// unless it's a twin with no place of its own, whose source is its stand-in.
pub fn Board.source_of(self, label: Size) -> Size {
  if @placements[label] is none { @roster.stand_in(label) else label } else { label }
}

// Returns something that keeps a label out of a rectangle, if anything does.
pub fn Board.obstacle(self, label: Size, rect: Rect) -> Obstacle? {
  claim if result is some(found) { found.covers(rect) and @upholds(label, found) }

  other = @label_in_way(label, rect) else return @roster.obstacle(label, rect)
  :area(@placement(other).rect, @options().padding)
}

// Returns another label that's too near a rectangle, if there is one.
pub fn Board.label_in_way(self, label: Size, rect: Rect) -> Size? {
  claim if result is none {
    every other, placement in @placements {
      if other != label and placement is some(placed) {
        rules.are_apart(rect, placed.rect, @options().padding)
      }
    }
  }

  padding = @options().padding
  @index.find(rect.bounds(padding), found => {
    found != label and @placements[found] is some(placed) and placed.rect.crowds(rect, padding)
  })
}

// Whether the rules let a label go in a rectangle, with the others where they are.
pub spec fn Board.permits(self, label: Size, rect: Rect) -> Bool {
  label < @placements.size
    and @roster.allows(label, rect)
    and every other, placement in @placements {
      if other != label and placement is some(placed) {
        rules.are_apart(rect, placed.rect, @options().padding)
      }
    }
}

pub spec fn Board.is_full_for(self, labels: [Size]) -> Bool {
  every label in labels { @is_done_with(label) }
}

pub spec fn Board.is_done_with(self, label: Size) -> Bool {
  label >= @placements.size or @placements[label] is not none or @has_no_room(label)
}

// Whether other labels are in the way of every open spot that a label has, at its present size.
pub spec fn Board.has_no_room(self, label: Size) -> Bool {
  label < @placements.size and @has_no_room_for(label, @shapes[label])
}

pub spec fn Board.has_no_room_for(self, label: Size, shape: Shape) -> Bool {
  every rect: Rect {
    if rect.shape() == shape and @roster.is_open_spot(label, rect) {
      any other, placement in @placements {
        other != label
          and placement is some(placed)
          and not rules.are_apart(rect, placed.rect, @options().padding)
      }
    }
  }
}

// Whether a label has no room for some shape, either alone or on its trunk.
pub spec fn Board.is_shut_out(self, label: Size, shape: Shape) -> Bool {
  @has_no_room_for(label, shape)
    and if @roster.stand_in(label) is some(stand_in) { @has_no_room_for(stand_in, shape) }
}

// Whether the label is kept out of all that an obstacle covers.
pub spec fn Board.upholds(self, label: Size, obstacle: Obstacle) -> Bool {
  every rect: Rect { not (obstacle.covers(rect) and @permits(label, rect)) }
}

// Whether all that differs from an earlier board is where some labels are.
pub spec fn Board.only_moved(self, labels: [Size], before: Board) -> Bool {
  identical(@roster, before.roster)
    and @shapes == before.shapes
    and every label, placement in @placements {
      labels.has(label) or placement == before.placements[label]
    }
}
