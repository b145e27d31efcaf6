// Shares the free spots among the labels that want them.
import ./board { Board, Placement }
import ./geometry { Length, Rect }
import ./groups { group_conflicts }
import ./index { Index }
import ./matching { Offer, cheapest_matching }
import ./spots { Spot, area_of_cheaper_spots, free_spots, possible_spots }

// How many spots a label asks for at first. That's plenty unless many labels share a line.
const first_spot_count = 8

// Puts as many of the labels on the board as it can. The others don't move.
pub fn arrange(edit board: Board, labels: [Size]) {
  claim board.only_moved(labels, old board)
  claim board.is_full_for(labels)

  _ = fill(edit board, labels)

  movable = Set.of(labels)
  for label in labels {
    if board.placements[label] is not none { continue }
    for spot in possible_spots(board, label, first_spot_count) {
      if push_in(edit board, spot, movable) { break }
    }
  }

  // Moves may open new spots, and so may the settling that follows each round.
  loop {
    invariant board.only_moved(labels, old board)

    settle_fully(edit board, labels)
    if fill(edit board, labels) == 0 { return }
  }
}

// Settles the labels until none has a cheaper spot. Each move lowers the total cost, so this ends.
// One move can set off a long chain of them, so only the labels near a move are tried again.
fn settle_fully(edit board: Board, labels: [Size]) {
  claim board.only_moved(labels, old board)
  claim every label, was in old board.placements {
    (was is none) == (board.placements[label] is none)
  }

  placed = labels.filter(label => board.placements[label] is not none)
  watched = Index.of(placed.map(label => area_of_cheaper_spots(board, label)))
  var unsettled = copy placed
  while not unsettled.is_empty() {
    var nearby = Set<Size>()
    for rect in settle(edit board, unsettled) {
      area = rect.bounds(board.options().padding)
      while watched.find(area, at => not nearby.has(at)) is some(at) { nearby.add(at) }
    }

    unsettled = nearby.keys().sorted().map(at => placed[at])
  }
}

// Moves each label to a cheaper spot, if one is free, and returns the places that were left and
// taken. Matching only sees spots that are some way apart, so this also closes the gaps that it
// leaves. The cheapest go first, to clear the way.
fn settle(edit board: Board, labels: [Size]) -> List<Rect> {
  claim board.only_moved(labels, old board)
  claim every label, was in old board.placements {
    (was is none) == (board.placements[label] is none)
  }

  var placed = labels.filter(label => board.placements[label] is not none), changed = List<Rect>()
  placed.sort_by_int(label => board.placement(label).cost)
  for label in placed {
    was = board.placement(label)
    if was.cost == 0 { continue }
    best =
      free_spots(board, label, first_spot_count).min_by(spot => spot.placement.cost) else continue
    if best.placement.cost < was.cost {
      board.put(label, best.placement)
      changed.extend([was.rect, best.placement.rect])
    }
  }

  changed
}

// Takes a spot if the labels in its way can all move elsewhere, and otherwise changes nothing.
fn push_in(edit board: Board, spot: Spot, movable: Set<Size>) -> Bool {
  require movable.has(spot.label), board.placements[spot.label] is none

  claim board.only_moved(movable.keys(), old board)
  claim result or board.placements == old board.placements

  var displaced = List<(Size, Placement)>()
  while board.label_in_way(spot.label, spot.placement.rect) is some(other) {
    invariant every (label, _) in displaced { board.placements[label] is none }

    displaced.push((other, board.placement(other)))
    board.remove(other)
  }

  board.put(spot.label, spot.placement)
  var moved = 0
  for at, (label, _) in displaced {
    invariant can_be_undone(board, old board, displaced, spot.label)
    invariant moved == at and every (done, _) in displaced[..at] { movable.has(done) }

    if not movable.has(label) { break }
    [refuge] = free_spots(board, label, 1) else break
    board.put(label, refuge.placement)
    moved += 1
  }

  if moved == displaced.size { return true }
  board.remove(spot.label)
  for (label, _) in displaced { board.remove(label) }

  for at, (label, was) in displaced {
    invariant can_be_undone(board, old board, displaced[at..], none)

    board.put(label, was)
  }

  false
}

// Putting the displaced labels back, and taking the newcomer off, would give the earlier board.
spec fn can_be_undone(
  board: Board,
  before: Board,
  displaced: [(Size, Placement)],
  newcomer: Size?,
) -> Bool {
  identical(board.roster, before.roster)
    and board.shapes == before.shapes
    and (every (label, was) in displaced {
      label < before.placements.size and before.placements[label] == was
    })
    and every label, placement in board.placements {
      placement == before.placements[label]
        or newcomer == label
        or any (other, _) in displaced { other == label }
    }
}

// Puts labels on the board in rounds, and returns how many. Grouping leaves some spots out, so
// those that lose a round try again among the winners, and ask for more.
fn fill(edit board: Board, labels: [Size]) -> Size {
  claim board.only_moved(labels, old board)
  claim if result == 0 {
    board.is_full_for(labels) and board.placements == old board.placements
  }

  var waiting = labels.filter(label => board.placements[label] is none)
  var limit = first_spot_count, added = 0
  while not waiting.is_empty() {
    invariant board.only_moved(labels, old board) and every label in waiting { labels.has(label) }
    invariant limit > 0 and added >= 0
    invariant if added == 0 {
      board.placements == old board.placements
        and (every label in waiting {
          label < board.placements.size and board.placements[label] is none
        })
        and every label in labels { waiting.has(label) or (old board).is_done_with(label) }
    }

    spots = waiting.map(label => free_spots(board, label, limit))
    prove if added == 0 {
      every at, label in waiting {
        if spots[at].is_empty() { (old board).has_no_room(label) }
      }
    }

    winners = match_spots(spots, board.options().padding)
    prove every spot in winners { labels.has(spot.label) }
    for at, spot in winners {
      invariant board.only_moved(labels, old board)
      invariant if added + at == 0 { board.placements == old board.placements }

      board.put(spot.label, spot.placement)
    }

    added += winners.size
    _ = settle(edit board, waiting)

    var losers = List<Size>()
    for at, label in waiting {
      invariant every loser in losers { waiting.has(loser) }
      invariant if added == 0 {
        every done in 0..at { spots[done].is_empty() or losers.has(waiting[done]) }
      }

      if board.placements[label] is none and not spots[at].is_empty() { losers.push(label) }
    }

    if losers.size == waiting.size {
      panic("the first spot always has a group, so some label wins")
    }

    waiting = losers
    limit = min(2 * limit, first_spot_count + waiting.size)
  }

  added
}

// Takes each label's spots, and chooses at most one of them, so that no two conflict.
fn match_spots(spots: [List<Spot>], padding: Length) -> List<Spot> {
  claim every spot in result { spots.any(row => row.has(spot)) }

  ranked = in_grouping_order(spots)
  var offers = List.filled(spots.size, List<Offer>())
  var offered = List.filled(spots.size, List<Spot>())
  for at, group in group_conflicts(ranked.map(entry => entry.spot.placement.rect), padding) {
    invariant offered.size == spots.size and every row, choices in offered {
      every spot in choices { spots[row].has(spot) }
    }

    if group is some(name) {
      offers[ranked[at].row].push(Offer { group: name, cost: ranked[at].spot.placement.cost })
      offered[ranked[at].row].push(ranked[at].spot)
    }
  }

  var chosen = List<Spot>()
  for row, choice in cheapest_matching(offers, ranked.size) {
    if choice is some(at) { chosen.push(offered[row][at]) }
  }

  chosen
}

data Ranked { row: Size, rank: Size, spot: Spot }

// Every label's best spot comes before any label's second best. Among equals the small ones go
// first, since a large one would draw into its group several that could all have fitted.
fn in_grouping_order(spots: [List<Spot>]) -> List<Ranked> {
  claim every entry in result { entry.row < spots.size and spots[entry.row].has(entry.spot) }

  var ranked = List<Ranked>()
  for row, choices in spots {
    for rank, spot in choices.sorted_by(choice => choice.placement.cost) {
      ranked.push(Ranked { row, rank, spot })
    }
  }

  ranked.sort_by(entry => {
    rect = entry.spot.placement.rect
    (entry.rank, rect.width * rect.height)
  })

  ranked
}
