const line = Line { points: [Point { x: 0, y: 0 }, Point { x: 9, y: 0 }] }

test "a line needs two points" {
  short = Line { points: line.points.first_items(each(0, 1)) }
  expect Diagram { lines: [line, short], labels: [] }.problem() == :too_few_points(1)
}

test "a label has to name a line of the diagram" {
  good = Label { line: 0, width: 5, height: 5 }
  bad = Label { ..good, line: each(-1, 1) }
  expect Diagram { lines: [line], labels: [good] }.problem() is none
  expect Diagram { lines: [line], labels: [good, bad] }.problem() == :no_such_line(1)
}
