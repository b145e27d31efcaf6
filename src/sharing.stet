// Tries each set of twins on its trunk, and then each twin alone.
import ./arrange
import ./board { Board }
import ./spots { possible_spots }

// The missing labels in order, with each stand-in just before the first of its twins.
pub fn waiting_labels(board: Board) -> List<Size> {
  claim every label in result { label < board.placements.size and board.is_missing(label) }
  claim every label in result { result.count_of(label) == 1 }
  claim every label in 0..board.roster.given_count() {
    if board.is_missing(label) { has_with_stand_in(result, label, board) }
  }

  claim has_no_lone_stand_in(result, board) and are_in_turn(result, board)

  missing = board.missing_labels()
  var waiting = Set<Size>()
  for at, label in missing {
    invariant every other in waiting.keys() {
      other < board.placements.size and board.is_missing(other)
    }

    invariant every done in missing[..at] { has_with_stand_in(waiting.keys(), done, board) }
    invariant has_no_lone_stand_in(waiting.keys(), board) and are_in_turn(waiting.keys(), board)

    prove every earlier in 0..label {
      if board.is_missing(earlier) { missing[..at].has(earlier) }
    }

    if board.roster.stand_in(label) is some(stand_in) {
      prove takes_turn(waiting.keys(), stand_in, label, board)
      waiting.add(stand_in)
    }

    prove takes_turn(waiting.keys(), label, label, board) and are_in_turn(waiting.keys(), board)
    waiting.add(label)
  }

  waiting.keys()
}

// Puts as many of the labels on the board as it can, but no twin as well as its stand-in. The
// others don't move.
pub fn share_out(edit board: Board, labels: [Size]) {
  claim board.only_moved(labels, old board)
  claim every label in labels {
    label < board.placements.size
      and if board.is_spoken_for(label) {
        board.placements[label] is none
      } else {
        board.is_done_with(label)
      }
  }

  // A twin waits to see how its stand-in does, unless the trunk has no spot to compete for.
  hopeful = Set.of(labels.filter(label => {
    board.roster.trunk(label) is not none and not possible_spots(board, label, 1).is_empty()
  }))

  var contenders = labels.filter(label => {
    must_wait = board.placements[label] is none
      and board.roster.stand_in(label) is some(stand_in)
      and hopeful.has(stand_in)
    not must_wait and not board.is_spoken_for(label)
  })

  // A stand-in that lost stays in, since twins that push labels aside may free a trunk. One that's
  // on the board never comes off, so this ends.
  loop {
    invariant board.only_moved(labels, old board)
      and every label in contenders { labels.has(label) }

    invariant every label in labels {
      label < board.placements.size
        and (contenders.has(label) or board.placements[label] is none or board.is_spoken_for(label))
    }

    withdraw_twins(edit board, labels)
    arrange.arrange(edit board, contenders)
    next = labels.filter(label => not board.is_spoken_for(label))
    if next == contenders { return }
    contenders = next
  }
}

fn withdraw_twins(edit board: Board, labels: [Size]) {
  claim board.only_moved(labels, old board)
  claim are_withdrawn(labels, board, old board)

  for at, label in labels {
    invariant board.only_moved(labels, old board) and are_withdrawn(labels[..at], board, old board)

    if board.is_spoken_for(label) { board.remove(label) }
  }
}

pub spec fn has_with_stand_in(labels: [Size], label: Size, board: Board) -> Bool {
  labels.has(label) and if board.roster.stand_in(label) is some(stand_in) { labels.has(stand_in) }
}

pub spec fn has_no_lone_stand_in(labels: [Size], board: Board) -> Bool {
  every label in labels {
    label < board.roster.given_count() or any twin in labels {
      twin < board.roster.given_count() and board.roster.stand_in(twin) == label
    }
  }
}

// Whether each label comes after its stand-in, and after all that's missing before it or its first
// twin.
pub spec fn are_in_turn(labels: [Size], board: Board) -> Bool {
  every at, label in labels {
    (if board.roster.stand_in(label) is some(stand_in) { labels[..at].has(stand_in) })
      and any turn in 0..board.roster.given_count() { takes_turn(labels[..at], label, turn, board) }
  }
}

pub spec fn takes_turn(ahead: [Size], label: Size, turn: Size, board: Board) -> Bool {
  turn < board.roster.given_count()
    and board.is_missing(turn)
    and (turn == label or board.roster.stand_in(turn) == label)
    and every earlier in 0..turn {
      if board.is_missing(earlier) { has_with_stand_in(ahead, earlier, board) }
    }
}

spec fn are_withdrawn(labels: [Size], board: Board, before: Board) -> Bool {
  board.placements.size == before.placements.size and every label, placement in board.placements {
    if labels.has(label) and before.is_spoken_for(label) {
      placement is none
    } else {
      placement == before.placements[label]
    }
  }
}
