// Matches as many labels as possible to groups of their own, at the least total cost.
//
// This is the Hungarian method by shortest paths. graph.min_cost_assignment needs the whole table,
// but a label only has offers from a few groups, so a search here only visits the ones nearby.

// A search that's cut short is done again in the next round. Its limit grows this many times over,
// so that labels that all need long searches, as in a pile, have few rounds to repeat them in.
const limit_growth = 32

pub data Offer { group: Size, cost: Int }

// One way that a search can reach a group: by moving a label to it.
data Move { label: Size, offer: Size, group: Size, distance: i128 }

// A label's offers end with a group that's its alone, which stands for going without. Every label
// that's been added holds an offer that's its best, once prices are added to costs.
type Market {
  offers: List<List<Offer>>,
  cost_of_none: i128,
  choices: List<Size>,
  holders: List<Size?>,
  prices: List<i128>,
}

// Takes each label's offers, whose costs can't be negative, and returns the index of the one that
// it gets. There may be several from one group. `first_search_size` is how many groups a search may
// go through in the first round, which only affects the speed, and ties.
pub fn cheapest_matching(
  offers: [List<Offer>],
  group_count: Size,
  first_search_size: Size = 64,
) -> List<Size?> {
  // Going without costs more than any matching does, so it's never chosen to save on others.
  var cost_of_none: i128 = 1
  for row in offers { cost_of_none += row.map(offer => offer.cost).max() else 0 }

  var market = Market {
    offers: List.filled_by(
      offers.size,
      at => offers[at] + [Offer { group: group_count + at, cost: 0 }],
    ),
    cost_of_none,
    choices: List.filled(offers.size, 0),
    holders: List.filled(group_count + offers.size, none),
    prices: List.filled(group_count + offers.size, 0),
  }

  // In a chain of labels that each want their neighbor's group, every new one would search all of
  // the chain so far. So a label that needs a long search waits, which breaks the chain into
  // pieces, and each round joins those into fewer and longer ones.
  var waiting = List<Size>.filled_by(offers.size, label => label), limit = first_search_size
  while not waiting.is_empty() {
    waiting = waiting.filter(label => not market.add(label, limit))
    limit = limit_growth * limit + 1  // Adding 1 makes even 0 grow.
  }

  List.filled_by(offers.size, label => {
    choice = market.choices[label]
    if choice < offers[label].size { some(choice) } else { none }
  })
}

// Finds the cheapest chain of moves that gives a new label a group, and makes those moves. If that
// means searching through more than `limit` groups that are held, it changes nothing and returns
// false.
fn Market.add(edit self, label: Size, limit: Size) -> Bool {
  var frontier = Heap<Move>(), reached = Map<Size, Move>()
  @queue_moves(label, 0, reached, edit frontier)
  loop {
    move = frontier.pop(is_shorter) else panic("a new label can always go without")
    if reached.has(move.group) { continue }
    reached[move.group] = move
    holder = @holders[move.group] else {
      @make_moves(label, move, reached)
      return true
    }

    if reached.size > limit { return false }
    @queue_moves(holder, move.distance - @priced(holder, @choices[holder]), reached, edit frontier)
  }
}

fn Market.queue_moves(
  self,
  label: Size,
  base: i128,
  reached: Map<Size, Move>,
  edit frontier: Heap<Move>,
) {
  for at, offer in @offers[label] {
    if reached.has(offer.group) { continue }
    frontier.push(
      Move { label, offer: at, group: offer.group, distance: base + @priced(label, at) },
      is_shorter,
    )
  }
}

// Follows the chain back from the vacant group at its end.
fn Market.make_moves(edit self, newcomer: Size, last: Move, reached: Map<Size, Move>) {
  for group, move in reached { @prices[group] += last.distance - move.distance }

  var move = last
  loop {
    vacated = @offers[move.label][@choices[move.label]].group
    @choices[move.label] = move.offer
    @holders[move.group] = move.label
    if move.label == newcomer { return }
    move = reached.get(vacated) else panic("a label is reached through its group")
  }
}

fn Market.priced(self, label: Size, at: Size) -> i128 {
  offer = @offers[label][at]
  @prices[offer.group] + if at == @offers[label].size - 1 { @cost_of_none } else { offer.cost }
}

// In a tie, the later label moves, so that the earlier one keeps what it has.
fn is_shorter(a: Move, b: Move) -> Bool {
  (a.distance, b.label, a.offer) < (b.distance, a.label, b.offer)
}
