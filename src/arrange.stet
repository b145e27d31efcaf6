// Shares the free spots among the labels that want them.
import ./board { Board, Placement }
import ./geometry { Length }
import ./groups { group_conflicts }
import ./matching { Offer, cheapest_matching }
import ./spots { Request, Spot, free_spots, possible_spots }

// How many spots a label asks for at first. That's plenty unless many labels share a line.
const first_limit = 8

// Puts as many of the labels on the board as it can. Those that were there already don't move.
pub fn arrange(edit board: Board, requests: [Request]) {
  _ = fill(edit board, requests)

  movable = Map.of(requests, request => (request.label, request))
  for request in requests {
    if board.placements[request.label] is not none { continue }
    for spot in possible_spots(board, request, first_limit) {
      if push_in(edit board, spot, movable) { break }
    }
  }

  settle(edit board, requests)

  // Moves may have opened new spots, and so may the settling that follows each round.
  while fill(edit board, requests) > 0 {}
}

// Moves each label to a cheaper spot, if one is free. Matching only sees spots that are some way
// apart, so this also closes the gaps that it leaves. The cheapest go first, to clear the way.
fn settle(edit board: Board, requests: [Request]) {
  var placed = requests.filter(request => board.placements[request.label] is not none)
  placed.sort_by_int(request => board.placement(request.label).cost)
  for request in placed {
    cost = board.placement(request.label).cost
    if cost == 0 { continue }
    best = free_spots(board, request, first_limit).min_by(spot => spot.placement.cost) else continue
    if best.placement.cost < cost { board.put(request.label, best.placement) }
  }
}

// Takes a spot if the labels in its way can all move elsewhere, and otherwise changes nothing.
fn push_in(edit board: Board, spot: Spot, movable: Map<Size, Request>) -> Bool {
  var displaced = List<(Size, Placement)>()
  while board.label_in_way(spot.label, spot.placement.rect) is some(other) {
    displaced.push((other, board.placement(other)))
    board.remove(other)
  }

  board.put(spot.label, spot.placement)
  var moved = 0
  for (label, _) in displaced {
    request = movable.get(label) else break
    [refuge] = free_spots(board, request, 1) else break
    board.put(label, refuge.placement)
    moved += 1
  }

  if moved == displaced.size { return true }
  board.remove(spot.label)
  for (label, _) in displaced { board.remove(label) }
  for (label, was) in displaced { board.put(label, was) }
  false
}

// Puts labels on the board in rounds, and returns how many. Grouping leaves some spots out, so
// those that lose a round try again among the winners, and ask for more.
fn fill(edit board: Board, requests: [Request]) -> Size {
  var waiting = requests.filter(request => board.placements[request.label] is none)
  var limit = first_limit, added = 0
  while not waiting.is_empty() {
    spots = waiting.map(request => free_spots(board, request, limit))
    winners = match_spots(spots, board.scene.options.padding)
    for spot in winners { board.put(spot.label, spot.placement) }
    added += winners.size
    settle(edit board, waiting)

    var losers = List<Request>()
    for at, request in waiting {
      if board.placements[request.label] is none and not spots[at].is_empty() {
        losers.push(request)
      }
    }

    if losers.size == waiting.size {
      panic("the first spot always has a group, so some label wins")
    }

    waiting = losers
    limit = min(2 * limit, first_limit + waiting.size)
  }

  added
}

// Takes each label's spots, and chooses at most one of them, so that no two conflict.
fn match_spots(spots: [List<Spot>], padding: Length) -> List<Spot> {
  ranked = in_grouping_order(spots)
  var offers = List.filled(spots.size, List<Offer>())
  var offered = List.filled(spots.size, List<Spot>())
  for at, group in group_conflicts(ranked.map(entry => entry.spot.placement.rect), padding) {
    if group is some(name) {
      offers[ranked[at].row].push(Offer { group: name, cost: ranked[at].spot.placement.cost })
      offered[ranked[at].row].push(ranked[at].spot)
    }
  }

  var chosen = List<Spot>()
  for row, choice in cheapest_matching(offers, ranked.size) {
    if choice is some(at) { chosen.push(offered[row][at]) }
  }

  chosen
}

data Ranked { row: Size, rank: Size, spot: Spot }

// Every label's best spot comes before any label's second best. Among equals the small ones go
// first, since a large one would draw into its group several that could all have fitted.
fn in_grouping_order(spots: [List<Spot>]) -> List<Ranked> {
  var ranked = List<Ranked>()
  for row, choices in spots {
    for rank, spot in choices.sorted_by(choice => choice.placement.cost) {
      ranked.push(Ranked { row, rank, spot })
    }
  }

  ranked.sort_by(entry => {
    rect = entry.spot.placement.rect
    (entry.rank, rect.width * rect.height)
  })

  ranked
}
