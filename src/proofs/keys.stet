part of keys

// Whether each label is there once, and after its stand-in.
spec fn is_queue(labels: [Size], board: Board) -> Bool {
  (every label in labels { labels.count_of(label) == 1 }) and every at, label in labels {
    if board.roster.stand_in(label) is some(stand_in) { labels[..at].has(stand_in) }
  }
}

// Whether the first of the labels have a key or no room for one, and the rest are off the board.
spec fn are_tried(labels: [Size], tried: Int, keyed: [Size], board: Board) -> Bool {
  0 <= tried <= labels.size
    and (every label in keyed { labels[..tried].has(label) })
    and (every label in labels {
      label < board.placements.size
        and keyed.has(label) == (board.placements[label] is not none)
        and not (keyed.has(label) and board.is_spoken_for(label))
    })
    and every label in labels[..tried] { board.is_done_with(label) or board.is_spoken_for(label) }
}

proof fn parts_are_apart(labels: [Size], tried: Size) {
  require tried <= labels.size, every label in labels { labels.count_of(label) == 1 }
  claim every label in labels[..tried] { not labels[tried..].has(label) }
}

proof fn more_make_no_room(board: Board, before: Board, added: [Size]) {
  require board.only_moved(added, before)
  require every label in added {
    label < before.placements.size and before.placements[label] is none
  }

  claim every label in 0..before.placements.size {
    (if before.is_done_with(label) { board.is_done_with(label) })
      and if before.is_spoken_for(label) { board.is_spoken_for(label) }
  }
}

proof fn digits_between(number: Int, extra_digits: Int) {
  require extra_digits >= 0
  decreases extra_digits
  claim if 10.power(extra_digits) <= number < 10.power(extra_digits + 1) {
    rules.digit_count(number) == extra_digits + 1
  }

  if extra_digits > 0 { digits_between(number / 10, extra_digits - 1) }
}

spec fn only_adds(board: Board, before: Board, waiting: [Size]) -> Bool {
  identical(board.roster, before.roster)
    and (every label in waiting { label < before.placements.size and before.is_missing(label) })
    and every label, placement in board.placements {
      waiting.has(label) or placement == before.placements[label]
    }
}

proof fn earlier_keys_keep_their_turns(
  board: Board,
  before: Board,
  waiting: [Size],
  legend: [Size],
) {
  require only_adds(board, before, waiting)
  require turns.are_keyed_in_turn(legend, before)
  claim turns.are_keyed_in_turn(legend, board)

  prove every source in legend {
    every turn in 0..board.roster.given_count() {
      if turns.is_keyed_in_turn(source, turn, before) {
        turns.is_keyed_in_turn(source, turn, board)
      }
    }
  }
}

proof fn new_keys_took_their_turns(
  board: Board,
  before: Board,
  waiting: [Size],
  keyed: [Size],
  shape: Shape,
) {
  require only_adds(board, before, waiting), turns.are_waiting_in_turn(waiting, before)
  require every label in 0..before.roster.given_count() {
    if before.is_missing(label) { waiting.has(label) }
  }

  require every label in waiting { board.shapes[label] == shape }
  require any tried in 0..=waiting.size { are_tried(waiting, tried, keyed, board) }
  claim turns.are_keyed_in_turn(keyed, board)

  prove every tried in 0..=waiting.size {
    every at in 0..tried {
      every turn in 0..board.roster.given_count() {
        if are_tried(waiting, tried, keyed, board)
            and keyed.has(waiting[at])
            and turns.is_waiting_in_turn(waiting[..at], waiting[at], turn, before) {
          turns.is_keyed_in_turn(waiting[at], turn, board)
        }
      }
    }
  }
}
