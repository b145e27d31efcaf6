import random
import ./diagram { Diagram, Options, Role }
import ./keys
import ./samples { label, line, rect }
import ./scene { Scene }
import ./sharing
import ./turns

test "no label or key is left with a free spot that's cheaper than its own" (seed: u32) {
  var rng = random.new(seed)
  lines = List.filled_by(1 + rng.below(4), _ => {
    line(List.filled_by(2 + rng.below(2), _ => (40 * rng.below(6), 40 * rng.below(3))))
  })

  labels = List.filled_by(rng.below(30), _ => {
    label(rng.below(lines.size), Role.all[rng.below(3)], rng.below(100), rng.below(30))
  })

  // Only narrow keys fit between the walls, so none is drawn after the rest have settled.
  boxes = [-200, 400].map(x => rect(x, -1000, 10, 2000))
  options = Options { key_size: 6, digit_width: 10_000 }
  var board = Board.new(Scene.new(Diagram { boxes, lines, labels }, options))
  waiting = turns.waiting_labels(board)
  sharing.share_out(edit board, waiting)
  expect are_settled(board, waiting)
  legend = keys.add_keys(edit board)
  expect are_settled(board, legend)
}

fn are_settled(board: Board, labels: [Size]) -> Bool {
  labels.all(at => {
    placed = board.placements[at] else return true
    free_spots(board, at, first_spot_count).all(spot => spot.placement.cost >= placed.cost)
  })
}
