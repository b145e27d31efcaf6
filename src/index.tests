import ./geometry { Rect }

data Tile { x: u8, y: u8, width: u8, height: u8 }

fn Tile.bounds(self) -> Bounds {
  Rect { x: Int(@x) - 128, y: Int(@y) - 128, width: @width / 4, height: @height / 4 }.bounds()
}

test "finds just the items that a scan would, after any moves" (
  tiles: List<Tile>,
  moves: List<(u8, Tile)>,
  searched: Tile,
) {
  var areas = tiles.map(tile => tile.bounds())
  var index = Index.of(areas)
  for (item, tile) in moves {
    if item >= areas.size { continue }
    areas[item] = tile.bounds()
    index.put(item, tile.bounds())
  }

  for item, area in areas {
    expected = if area.meets(searched.bounds()) { some(item) } else { none }
    expect index.find(searched.bounds(), found => found == item) == expected
  }
}

test "an item isn't found until it has been put" {
  area = Rect { x: -500_000_000, y: 500_000_000, width: 0, height: 100_000_000 }.bounds()
  var index = Index.expecting([area, area])
  expect index.find(area, _ => true) is none
  index.put(1, area)
  expect index.find(area, _ => true) == 1
}

test "each cell of a large grid finds itself alone" {
  cells =
    List.filled_by(2500, i => Rect { x: i % 50 * 9, y: i / 50 * 9, width: 8, height: 8 }.bounds())
  index = Index.of(cells)
  for item, cell in cells {
    expect index.find(cell, _ => true) == item and index.find(cell, found => found != item) is none
  }
}

test "the curve steps from each cell to a neighbor" {
  cells = List.filled_by(64, i => Rect { x: i % 8, y: i / 8, width: 0, height: 0 }.bounds())
  path = cells.sorted_by(curve_rank)
  for i in 1..64 {
    expect (path[i].left - path[i - 1].left).abs() + (path[i].top - path[i - 1].top).abs() == 1
  }
}
