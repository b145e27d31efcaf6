// The order in which labels are tried, which decides who gets the narrow keys.
//
// Each of the diagram's labels has a turn, which is its index. What goes on the board for it is its
// source: the label itself, or the stand-in for its set of twins. A stand-in has no turn of its
// own, and takes that of a twin that it stands for. A source is *in turn* if every label with an
// earlier turn has had its chance first.
import ./board { Board }

// The missing labels in order, with each stand-in just before the first of its twins.
pub fn waiting_labels(board: Board) -> List<Size> {
  claim every label in result { label < board.placements.size and board.is_missing(label) }
  claim every label in result { result.count_of(label) == 1 }
  claim every label in 0..board.roster.given_count() {
    if board.is_missing(label) { has_with_stand_in(result, label, board) }
  }

  claim has_no_lone_stand_in(result, board) and are_waiting_in_turn(result, board)

  missing = board.missing_labels()
  var waiting = Set<Size>()
  for at, label in missing {
    invariant every other in waiting.keys() {
      other < board.placements.size and board.is_missing(other)
    }

    invariant every done in missing[..at] { has_with_stand_in(waiting.keys(), done, board) }
    invariant has_no_lone_stand_in(waiting.keys(), board)
      and are_waiting_in_turn(waiting.keys(), board)

    prove every earlier in 0..label {
      if board.is_missing(earlier) { missing[..at].has(earlier) }
    }

    if board.roster.stand_in(label) is some(stand_in) {
      prove is_waiting_in_turn(waiting.keys(), stand_in, label, board)
      waiting.add(stand_in)
    }

    prove is_waiting_in_turn(waiting.keys(), label, label, board)
      and are_waiting_in_turn(waiting.keys(), board)
    waiting.add(label)
  }

  waiting.keys()
}

pub spec fn has_with_stand_in(labels: [Size], label: Size, board: Board) -> Bool {
  labels.has(label) and if board.roster.stand_in(label) is some(stand_in) { labels.has(stand_in) }
}

pub spec fn has_no_lone_stand_in(labels: [Size], board: Board) -> Bool {
  every label in labels {
    label < board.roster.given_count() or any twin in labels {
      twin < board.roster.given_count() and board.roster.stand_in(twin) == label
    }
  }
}

// Whether each source in a queue is behind its stand-in, if it has one, and is in turn.
pub spec fn are_waiting_in_turn(queue: [Size], board: Board) -> Bool {
  every at, source in queue {
    (if board.roster.stand_in(source) is some(stand_in) { queue[..at].has(stand_in) })
      and any turn in 0..board.roster.given_count() {
        is_waiting_in_turn(queue[..at], source, turn, board)
      }
  }
}

// Whether a source can take some turn, and each missing label with an earlier one is ahead of it.
pub spec fn is_waiting_in_turn(ahead: [Size], source: Size, turn: Size, board: Board) -> Bool {
  turn < board.roster.given_count()
    and board.is_missing(turn)
    and (turn == source or board.roster.stand_in(turn) == source)
    and every earlier in 0..turn {
      if board.is_missing(earlier) { has_with_stand_in(ahead, earlier, board) }
    }
}

// Whether each source in a legend got its key in turn.
pub spec fn are_keyed_in_turn(legend: [Size], board: Board) -> Bool {
  every source in legend {
    any turn in 0..board.roster.given_count() { is_keyed_in_turn(source, turn, board) }
  }
}

// Whether a source's key is for the label with some turn, and no missing label with an earlier one
// has room for a key of that size.
pub spec fn is_keyed_in_turn(source: Size, turn: Size, board: Board) -> Bool {
  turn < board.roster.given_count()
    and board.source_of(turn) == source
    and board.placements[source] is some(key)
    and every earlier in 0..turn {
      if board.is_missing(earlier) { board.is_shut_out(earlier, key.rect.shape()) }
    }
}
