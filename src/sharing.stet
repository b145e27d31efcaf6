// Tries each set of twins on its trunk, and then each twin alone.
import ./arrange
import ./board { Board }
import ./spots { possible_spots }

// Puts as many of the labels on the board as it can, but no twin as well as its stand-in. The
// others don't move.
pub fn share_out(edit board: Board, labels: [Size]) {
  claim board.only_moved(labels, old board)
  claim every label in labels {
    label < board.placements.size
      and if board.is_spoken_for(label) {
        board.placements[label] is none
      } else {
        board.is_done_with(label)
      }
  }

  // A twin waits to see how its stand-in does, unless the trunk has no spot to compete for.
  hopeful = Set.of(labels.filter(label => {
    board.roster.trunk(label) is not none and not possible_spots(board, label, 1).is_empty()
  }))

  var contenders = labels.filter(label => {
    must_wait = board.placements[label] is none
      and board.roster.stand_in(label) is some(stand_in)
      and hopeful.has(stand_in)
    not must_wait and not board.is_spoken_for(label)
  })

  // A stand-in that lost stays in, since twins that push labels aside may free a trunk. One that's
  // on the board never comes off, so this ends.
  loop {
    invariant board.only_moved(labels, old board)
      and every label in contenders { labels.has(label) }

    invariant every label in labels {
      label < board.placements.size
        and (contenders.has(label) or board.placements[label] is none or board.is_spoken_for(label))
    }

    withdraw_twins(edit board, labels)
    arrange.arrange(edit board, contenders)
    next = labels.filter(label => not board.is_spoken_for(label))
    if next == contenders { return }
    contenders = next
  }
}

fn withdraw_twins(edit board: Board, labels: [Size]) {
  claim board.only_moved(labels, old board)
  claim are_withdrawn(labels, board, old board)

  for at, label in labels {
    invariant board.only_moved(labels, old board) and are_withdrawn(labels[..at], board, old board)

    if board.is_spoken_for(label) { board.remove(label) }
  }
}

spec fn are_withdrawn(labels: [Size], board: Board, before: Board) -> Bool {
  board.placements.size == before.placements.size and every label, placement in board.placements {
    if labels.has(label) and before.is_spoken_for(label) {
      placement is none
    } else {
      placement == before.placements[label]
    }
  }
}
