import graph
import random

fn offers_of(rows: [List<(Size, Int)>]) -> List<List<Offer>> {
  rows.map(row => row.map(((group, cost)) => Offer { group, cost }))
}

test "a label gives up its best group to one that has no other" {
  expect cheapest_matching(offers_of([[(0, 1), (1, 900)], [(0, 50)]]), 2) == [1, 0]
}

test "a contested group goes to the cheaper label, or to the earlier one in a tie" {
  expect cheapest_matching(offers_of([[(0, 9)], [(0, 5)], []]), 1) == [none, 0, none]
  expect cheapest_matching(offers_of([[(0, 5)], [(0, 5)]]), 1) == [0, none]
}

test "the count and the cost are those of the library's assignment" (seed: u32) {
  var rng = random.new(seed)
  labels = 1 + rng.below(12)
  groups = 1 + rng.below(12)
  offers = List.filled_by(labels, _ => {
    List.filled_by(rng.below(5), _ => Offer { group: rng.below(groups), cost: rng.below(20) })
  })

  // A pair with no offer costs more than all the rest together.
  forbidden: u32 = 1000
  var costs = List.filled(labels * groups, forbidden)
  for label, row in offers {
    for offer in row {
      edit cell = costs[label * groups + offer.group]
      cell = min(cell, u32(offer.cost))
    }
  }

  var expected = 0, actual = 0, taken = Set<Size>()
  for label, column in graph.min_cost_assignment(labels, groups, costs) {
    expected += if column is some(group) { costs[label * groups + group] } else { forbidden }
  }

  // With a low limit, labels wait for later rounds.
  for label, choice in cheapest_matching(offers, groups, each(0, 2, 64)) {
    if choice is some(at) {
      expect not taken.has(offers[label][at].group)
      taken.add(offers[label][at].group)
      actual += offers[label][at].cost
    } else {
      actual += forbidden
    }
  }

  expect actual == expected
}
