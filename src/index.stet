// Finds the items in an area without looking at the rest. Items are numbered from 0, and the
// caller keeps them in a list of its own.
//
// It's a tree of bounding boxes, whose shape is fixed by where the items are expected. An item can
// then be put anywhere, or moved, and that only affects how fast the searches are.
import ./geometry { Bounds }

const nowhere = Bounds {
  left: Int.max_value(),
  top: Int.max_value(),
  right: Int.min_value(),
  bottom: Int.min_value(),
}

// The lists other than `node_of` have an entry for each node. A node holds one item, and is
// followed by its descendants, up to its entry in `ends`. Its hull covers all of their items.
pub type Index {
  node_of: List<Size>,
  items: List<Size>,
  ends: List<Size>,
  bounds: List<Bounds>,
  hulls: List<Bounds>,
}
  claim @items.size == @node_of.size and @ends.size == @node_of.size
  claim @bounds.size == @node_of.size and @hulls.size == @node_of.size
  claim every item, node in @node_of { node < @items.size and @items[node] == item }
  claim is_subtree(@ends, 0, @ends.size)
  claim every node, end in @ends {
    every inner in node..end { covers(@hulls[node], @bounds[inner]) }
  }

// An index whose items aren't anywhere yet.
pub fn Index.expecting(expected: [Bounds]) -> Index {
  claim result.count() == expected.size

  count = expected.size
  ranks = expected.map(curve_rank)
  var items = List<Size>.filled_by(count, item => item)
  items.sort_by_int(item => ranks[item])

  var node_of = List<Size>.filled(count, 0), ends = List<Size>.filled(count, 0)
  for node, item in items {
    invariant every done in items[..node] { node_of[done] < node and items[node_of[done]] == done }

    node_of[item] = node
  }

  shape_subtree(edit ends, 0, count)
  empty = List.filled(count, nowhere)
  Index { node_of, items, ends, bounds: empty, hulls: empty }
}

pub fn Index.of(bounds: [Bounds]) -> Index {
  claim result.count() == bounds.size
  claim every item, area in bounds { result.area_of(item) == area }

  var index = Index.expecting(bounds)
  for item, area in bounds { index.put(item, area) }

  index
}

// Says where an item is from now on.
pub fn Index.put(edit self, item: Size, area: Bounds) {
  require item < @node_of.size

  claim @count() == (old self).count() and @area_of(item) == area
  claim every other in 0..@count() {
    other == item or @area_of(other) == (old self).area_of(other)
  }

  target = @node_of[item]
  var node = 0
  while node <= target {
    // Each ancestor of the target that has been passed now covers the area.
    invariant every at in 0..min(node, target + 1) {
      @ends[at] <= target or covers(@hulls[at], area)
    }

    decreases @ends.size - node

    if @ends[node] <= target {
      node = @ends[node]
    } else {
      @hulls[node] = @hulls[node].joined(area)
      node += 1
    }
  }

  @bounds[target] = area
}

// Returns an item that meets the area and passes the test, if there is one.
pub fn Index.find(self, area: Bounds, matches: pure fn(Size) -> Bool) -> Size? {
  claim if result is none {
    every item in 0..@count() { not (@area_of(item).meets(area) and matches(item)) }
  }

  claim if result is some(item) { matches(item) }

  var node = 0
  while node < @items.size {
    invariant every done in 0..node { not (@bounds[done].meets(area) and matches(@items[done])) }
    decreases @items.size - node

    if @hulls[node].meets(area) {
      if @bounds[node].meets(area) and matches(@items[node]) { return @items[node] }
      node += 1
    } else {
      node = @ends[node]
    }
  }

  none
}

// Makes the nodes in from..to a balanced tree, whose root is the first of them.
fn shape_subtree(edit ends: [Size], from: Size, to: Size) {
  require from <= to <= ends.size
  decreases to - from

  claim is_subtree(ends, from, to)
  claim every node in 0..ends.size { from <= node < to or ends[node] == old ends[node] }

  if from == to { return }
  ends[from] = to
  middle = (from + 1 + to) / 2
  shape_subtree(edit ends, from + 1, middle)
  shape_subtree(edit ends, middle, to)
}

// How far along a Hilbert curve an area's center is. Neighbors on the curve are near each other.
fn curve_rank(area: Bounds) -> Int {
  var x = u32((area.left + area.right) / 2 + (1 << 30))
  var y = u32((area.top + area.bottom) / 2 + (1 << 30))
  var rank = 0
  for bit in reverse 0..31 {
    is_right = ((x >> bit) & 1) == 1
    is_low = ((y >> bit) & 1) == 1
    rank = rank * 4 + if is_right { 3 - Int(is_low) } else { Int(is_low) }
    if not is_low {
      (x, y) = if is_right { (~y, ~x) } else { (y, x) }
    }
  }

  rank
}

pub spec fn Index.count(self) -> Int { @node_of.size }

// Where an item was last put.
pub spec fn Index.area_of(self, item: Int) -> Bounds {
  if 0 <= item < @node_of.size { @bounds[@node_of[item]] } else { nowhere }
}

// Each node's descendants are within from..to, and so are theirs within its own.
spec fn is_subtree(ends: [Size], from: Int, to: Int) -> Bool {
  0 <= from and to <= ends.size and every node in from..to {
    node < ends[node] <= to and every inner in node..ends[node] { ends[inner] <= ends[node] }
  }
}

spec fn covers(outer: Bounds, inner: Bounds) -> Bool {
  outer.left <= inner.left
    and outer.top <= inner.top
    and outer.right >= inner.right
    and outer.bottom >= inner.bottom
}
