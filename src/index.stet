// Finds the items in an area without looking at the rest. Items are numbered from 0, and the
// caller keeps them in a list of its own.
//
// It's a tree of bounding boxes, whose shape is fixed by where the items are expected. An item can
// then be put anywhere, or moved, and that only affects how fast the searches are.
import ./geometry { Bounds }

const nowhere = Bounds {
  left: Int.max_value(),
  top: Int.max_value(),
  right: Int.min_value(),
  bottom: Int.min_value(),
}

// The lists other than `node_of` have an entry for each node. A node holds one item, and is
// followed by its descendants, up to its entry in `ends`. Its hull covers all of their items.
pub type Index {
  node_of: List<Size>,
  items: List<Size>,
  ends: List<Size>,
  bounds: List<Bounds>,
  hulls: List<Bounds>,
}

// An index whose items aren't anywhere yet.
pub fn Index.expecting(expected: [Bounds]) -> Index {
  count = expected.size
  ranks = expected.map(curve_rank)
  var items = List<Size>.filled_by(count, item => item)
  items.sort_by_int(item => ranks[item])

  var node_of = List<Size>.filled(count, 0), ends = List<Size>.filled(count, 0)
  for node, item in items { node_of[item] = node }
  shape_subtree(edit ends, 0, count)
  empty = List.filled(count, nowhere)
  Index { node_of, items, ends, bounds: empty, hulls: empty }
}

pub fn Index.of(bounds: [Bounds]) -> Index {
  var index = Index.expecting(bounds)
  for item, area in bounds { index.put(item, area) }
  index
}

// Says where an item is from now on.
pub fn Index.put(edit self, item: Size, area: Bounds) {
  target = @node_of[item]
  var node = 0
  while node <= target {
    if @ends[node] <= target {
      node = @ends[node]
    } else {
      @hulls[node] = @hulls[node].joined(area)
      node += 1
    }
  }

  @bounds[target] = area
}

// Returns an item that meets the area and passes the test, if there is one.
pub fn Index.find(self, area: Bounds, matches: pure fn(Size) -> Bool) -> Size? {
  var node = 0
  while node < @items.size {
    if @hulls[node].meets(area) {
      if @bounds[node].meets(area) and matches(@items[node]) { return @items[node] }
      node += 1
    } else {
      node = @ends[node]
    }
  }

  none
}

// Makes the nodes in from..to a balanced tree, whose root is the first of them.
fn shape_subtree(edit ends: [Size], from: Size, to: Size) {
  decreases max(to - from, 0)

  if from >= to { return }
  ends[from] = to
  middle = (from + 1 + to) / 2
  shape_subtree(edit ends, from + 1, middle)
  shape_subtree(edit ends, middle, to)
}

// How far along a Hilbert curve an area's center is. Neighbors on the curve are near each other.
fn curve_rank(area: Bounds) -> Int {
  var x = u32((area.left + area.right) / 2 + (1 << 30))
  var y = u32((area.top + area.bottom) / 2 + (1 << 30))
  var rank = 0
  for bit in reverse 0..31 {
    is_right = ((x >> bit) & 1) == 1
    is_low = ((y >> bit) & 1) == 1
    rank = rank * 4 + if is_right { 3 - Int(is_low) } else { Int(is_low) }
    if not is_low {
      (x, y) = if is_right { (~y, ~x) } else { (y, x) }
    }
  }

  rank
}
