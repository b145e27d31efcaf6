import ./src/samples { label, line, rect }

test "start, middle and end labels line up along a link between two boxes" {
  link = Diagram {
    boxes: [rect(-50, -20, 50, 40), rect(200, -20, 50, 40)],
    lines: [line([(0, 0), (200, 0)])],
    labels: [label(0, :start), label(0, :middle), label(0, :end)],
  }

  expect place(link).outcomes == [
    :placed(rect(2, -13, 40, 10)),
    :placed(rect(80, -13, 40, 10)),
    :placed(rect(158, -13, 40, 10)),
  ]
}

test "the labels of two opposite arrows go outside them, and never between" {
  arrows = Diagram {
    lines: [line([(0, 0), (200, 0)]), line([(200, 18), (0, 18)])],
    labels: [label(0), label(1)],
  }

  expect place(arrows).outcomes == [:placed(rect(80, -13, 40, 10)), :placed(rect(80, 21, 40, 10))]
}

test "a label leaves its best spot to one that has no other" {
  // Line 1 is so short that its label can't slide, and a box covers the side away from line 0.
  contest = Diagram {
    boxes: [rect(0, -60, 200, 25)],
    lines: [line([(0, 0), (200, 0)]), line([(99, -32), (101, -32)])],
    labels: [label(0), label(1, height: 16)],
  }

  expect place(Diagram { ..contest, labels: [label(0)] }).outcomes
    == [:placed(rect(80, -13, 40, 10))]
  expect place(contest).outcomes == [:placed(rect(80, 3, 40, 10)), :placed(rect(80, -29, 40, 16))]
}

test "many labels can share a line" {
  crowd = Diagram { lines: [line([(0, 0), (10_000, 0)])], labels: List.filled(100, label(0)) }
  expect not place(crowd).outcomes.has(:unplaced)
}

test "an empty diagram has an empty layout" {
  expect place(Diagram { lines: [], labels: [] }).outcomes.is_empty()
}

test "a line of no length has no sides to put a label on" {
  expect place(Diagram { lines: [line([(5, 5), (5, 5)])], labels: [label(0)] }).outcomes
    == [:unplaced]
}

test "a faulty diagram is refused" {
  expect place(Diagram { lines: [line([(5, 5)])], labels: [] }) fails :too_few_points(0)
  expect place(Diagram { lines: [], labels: [label(0)] }) fails :no_such_line(0)
}
