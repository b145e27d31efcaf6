// Tries each set of twins on its trunk, and then each twin alone.
import ./arrange
import ./board { Board }
import ./spots { possible_spots }

// The missing labels in order, with each stand-in just before the first of its twins.
pub fn waiting_labels(board: Board) -> List<Size> {
  var waiting = Set<Size>()
  for label in board.missing_labels() {
    if board.roster.stand_in(label) is some(stand_in) { waiting.add(stand_in) }
    waiting.add(label)
  }

  waiting.keys()
}

// Puts as many of the labels on the board as it can, but no twin as well as its stand-in. The
// others don't move.
pub fn share_out(edit board: Board, labels: [Size]) {
  // A twin waits to see how its stand-in does, unless the trunk has no spot to compete for.
  hopeful = Set.of(labels.filter(label => {
    board.roster.trunk(label) is not none and not possible_spots(board, label, 1).is_empty()
  }))

  var contenders = labels.filter(label => {
    must_wait = board.placements[label] is none
      and board.roster.stand_in(label) is some(stand_in)
      and hopeful.has(stand_in)
    not must_wait and not board.is_spoken_for(label)
  })

  // A stand-in that lost stays in, since twins that push labels aside may free a trunk. One that's
  // on the board never comes off, so this ends.
  loop {
    withdraw_twins(edit board, labels)
    arrange.arrange(edit board, contenders)
    next = labels.filter(label => not board.is_spoken_for(label))
    if next == contenders { return }
    contenders = next
  }
}

fn withdraw_twins(edit board: Board, labels: [Size]) {
  for label in labels {
    if board.is_spoken_for(label) { board.remove(label) }
  }
}
