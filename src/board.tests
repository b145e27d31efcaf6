import ./diagram { Diagram, Options }
import ./geometry { Distance, Fraction }
import ./samples { label, line, rect }

// Line 0 has a label for each role, and line 1 runs 40 below it.
fn two_lines() -> Board {
  diagram = Diagram {
    boxes: [rect(-50, -20, 50, 80)],
    lines: [line([(0, 0), (200, 0)]), line([(0, 40), (200, 40)])],
    labels: [label(0, :start), label(0, :middle), label(0, :end)],
  }

  Board.new(Scene.new(diagram, Options {}))
}

fn Board.is_free(self, at: Size, x: Int, y: Int) -> Bool {
  @obstacle(at, rect(x, y, 40, 10)) is none
}

fn above(x: Distance) -> Placement {
  Placement {
    rect: rect(x, -13, 40, 10),
    anchor: Anchor { leg: 0, at: Fraction { part: x, whole: 200 } },
  }
}

test "a label keeps the padding from a box" {
  expect two_lines().is_free(1, 2, -13) and not two_lines().is_free(1, 1, -13)
}

test "a label keeps the gap from its own line, and more from another" {
  expect two_lines().is_free(1, 80, 3) and not two_lines().is_free(1, 80, 2)
  expect two_lines().is_free(1, 80, 21) and not two_lines().is_free(1, 80, 22)
}

test "an end label stays clear of the wrong half" {
  board = two_lines()
  expect board.is_free(0, 54, 3) and not board.is_free(0, 55, 3) and not board.is_free(0, 150, 3)
  expect board.is_free(2, 106, 3) and not board.is_free(2, 105, 3) and not board.is_free(2, 10, 3)
}

test "a label is in the way of others, but not of itself, until it moves" {
  var board = two_lines()
  board.put(1, above(10))
  expect board.is_free(0, 52, -13) and not board.is_free(0, 51, -13) and board.is_free(1, 11, -13)

  board.put(1, above(150))
  expect board.is_free(0, 10, -13) and not board.is_free(2, 150, -13)
}

test "a label that has drifted from its line isn't beside it" {
  expect two_lines().roster.is_beside_line(1, rect(80, -14, 40, 10), above(80).anchor)
  expect not two_lines().roster.is_beside_line(1, rect(80, -15, 40, 10), above(80).anchor)
}
