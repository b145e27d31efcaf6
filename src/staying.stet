// Leaves labels where they were in the last layout, if the rules still allow that.
import ./board { Board, Placement }
import ./diagram { Label }
import ./geometry { Rect }
import ./rules

// Puts labels in their former places, in order. A twin's place on its trunk goes to its stand-in.
// The searches that follow are only given the labels that are missing, so they move none of these.
pub fn keep_places(edit board: Board) {
  proved require every placement in board.placements { placement is none }

  claim identical(board.roster, old board.roster) and board.shapes == old board.shapes
  claim holds_only_stayers(board, board.roster.given_count())
  claim every label in 0..board.roster.given_count() { stays_if_it_can(board, label) }

  // Testing a place on a trunk takes time for each twin, and they may all have the same one.
  var tried = Set<(Size, Rect)>()
  for label in 0..board.roster.given_count() {
    invariant identical(board.roster, old board.roster) and board.shapes == old board.shapes
    invariant holds_only_stayers(board, label)
    invariant every done in 0..label { stays_if_it_can(board, done) }
    invariant every (stand_in, rect) in tried.keys() {
      stand_in < board.placements.size
        and (board.placements[stand_in] is not none or not board.permits(stand_in, rect))
    }

    rect = former_rect(board.roster.label(label)) else continue
    if stay(edit board, label, rect) { continue }

    stand_in = board.roster.stand_in(label) else continue
    if board.placements[stand_in] is none and tried.add((stand_in, rect)) {
      _ = stay(edit board, stand_in, rect)
    }
  }
}

fn former_rect(label: Label) -> Rect? {
  claim result == rules.former_rect(label)

  corner = try label.former_place
  Rect { x: corner.x, y: corner.y, width: label.width, height: label.height }
}

// Puts a label in a rectangle if it's free, and says whether it was.
fn stay(edit board: Board, label: Size, rect: Rect) -> Bool {
  require label < board.placements.size

  claim result == (old board).permits(label, rect)
  claim identical(board.roster, old board.roster) and board.shapes == old board.shapes
  claim board.placements
    == if result {
      (old board.placements).with_item_at(label, Placement { rect })
    } else {
      old board.placements
    }

  is_free = board.roster.is_beside_line(label, rect, none) and board.obstacle(label, rect) is none
  if is_free { board.put(label, Placement { rect }) }
  is_free
}

// The former place of one of the diagram's labels, if it's drawn there by itself or by its
// stand-in.
pub spec fn kept_rect(board: Board, label: Size) -> Rect? {
  given = board.roster.scene.diagram.labels.get(label) else return none
  rect = rules.former_rect(given) else return none
  if board.placements[board.source_of(label)]?.rect == rect { rect } else { none }
}

// Whether all that's on the board is in the former place of one of the first labels.
pub spec fn holds_only_stayers(board: Board, count: Size) -> Bool {
  count <= board.roster.given_count() and every source, placement in board.placements {
    if placement is some(placed) {
      any label in 0..count {
        board.source_of(label) == source and kept_rect(board, label) == placed.rect
      }
    }
  }
}

// A label only loses a place that the scene allows to an earlier label that stays.
pub spec fn stays_if_it_can(board: Board, label: Size) -> Bool {
  given = board.roster.scene.diagram.labels.get(label) else return true
  rect = rules.former_rect(given) else return true
  is_taken = any earlier in 0..label {
    kept_rect(board, earlier) is some(other)
      and not rules.are_apart(rect, other, board.options().padding)
  }

  is_taken
    or ((if board.roster.allows(label, rect) { board.placements[label]?.rect == rect })
      and if board.roster.stand_in(label) is some(stand_in)
          and board.roster.allows(stand_in, rect) {
            kept_rect(board, label) == rect or any earlier in 0..label {
              board.source_of(earlier) == stand_in and kept_rect(board, earlier) is not none
            }
          })
}
