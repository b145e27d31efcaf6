// Leaves labels where they were in the last layout, if the rules still allow that.
import ./board { Board, Placement }
import ./diagram { Label }
import ./geometry { Rect }

// Puts labels in their former places, in order. A twin's place on its trunk goes to its stand-in.
// The searches that follow are only given the labels that are missing, so they move none of these.
pub fn keep_places(edit board: Board) {
  // Testing a place on a trunk takes time for each twin, and they may all have the same one.
  var tried = Set<(Size, Rect)>()
  for label in 0..board.roster.given_count() {
    rect = former_rect(board.roster.label(label)) else continue
    if stay(edit board, label, rect) { continue }

    stand_in = board.roster.stand_in(label) else continue
    if board.placements[stand_in] is none and tried.add((stand_in, rect)) {
      _ = stay(edit board, stand_in, rect)
    }
  }
}

fn former_rect(label: Label) -> Rect? {
  corner = try label.former_place
  Rect { x: corner.x, y: corner.y, width: label.width, height: label.height }
}

// Puts a label in a rectangle if it's free, and says whether it was.
fn stay(edit board: Board, label: Size, rect: Rect) -> Bool {
  is_free = board.roster.is_beside_line(label, rect, none) and board.obstacle(label, rect) is none
  if is_free { board.put(label, Placement { rect }) }
  is_free
}
