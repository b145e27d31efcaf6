// Small diagrams that show what `place` does. Each further subject has a file in tests/.
import ./src/samples { label, line, rect }

test "start, middle and end labels line up along a link between two boxes" {
  link = Diagram {
    boxes: [rect(-50, -20, 50, 40), rect(200, -20, 50, 40)],
    lines: [line([(0, 0), (200, 0)])],
    labels: [label(0, :start), label(0, :middle), label(0, :end)],
  }

  expect place(link).outcomes == [
    :placed(rect(2, -13, 40, 10)),
    :placed(rect(80, -13, 40, 10)),
    :placed(rect(158, -13, 40, 10)),
  ]
}

test "labels keep the gap, the padding and the clearance that the options give" {
  var link = Diagram {
    boxes: [rect(-50, -20, 50, 40), rect(200, -20, 50, 40)],
    lines: [line([(0, 0), (200, 0)])],
    labels: [label(0, :start), label(0, :middle), label(0, :end)],
  }

  options = Options { gap: 6, padding: 5 }
  expect place(link, options).outcomes
    == [5, 80, 155].map(x => Outcome.placed(rect(x, -16, 40, 10)))

  link.lines.push(line([(0, -40), (200, -40)]))
  expect place(link, Options { ..options, clearance: 8 }).outcomes
    == [5, 80, 155].map(x => Outcome.placed(rect(x, 6, 40, 10)))
}

test "the labels of a link from a box back to itself go around the outside of the loop" {
  layout = place(Diagram {
    boxes: [rect(0, 0, 100, 60)],
    lines: [line([(100, 15), (150, 15), (150, 45), (100, 45)])],
    labels: [label(0, :start, 9, 13), label(0, :middle, 60, 13), label(0, :end, 28, 13)],
  })

  expect layout.outcomes == [
    :placed(rect(102, -1, 9, 13)),
    :placed(rect(153, 24, 60, 13)),
    :placed(rect(102, 48, 28, 13)),
  ]
}

test "a label can be inside a container that's given as its borders, but not as one box" {
  borders = [
    rect(-50, -50, 300, 0),
    rect(-50, 50, 300, 0),
    rect(-50, -50, 0, 100),
    rect(250, -50, 0, 100),
  ]
  (boxes, expected) = each<(List<Rect>, Outcome)>(
    ([rect(-50, -50, 300, 100)], :unplaced),
    (borders, :placed(rect(80, -13, 40, 10))),
    ([rect(-50, -10, 300, 0)], :placed(rect(80, 3, 40, 10))),
  )

  expect place(Diagram { boxes, lines: [line([(0, 0), (200, 0)])], labels: [label(0)] }).outcomes
    == [expected]
}

test "the labels of two opposite arrows go outside them, and never between" {
  arrows = Diagram {
    lines: [line([(0, 0), (200, 0)]), line([(200, 18), (0, 18)])],
    labels: [label(0), label(1)],
  }

  expect place(arrows).outcomes == [:placed(rect(80, -13, 40, 10)), :placed(rect(80, 21, 40, 10))]
}

test "a label leaves its best spot to one that has no other" {
  // Line 1 is so short that its label can't slide, and a box covers the side away from line 0.
  contest = Diagram {
    boxes: [rect(0, -60, 200, 25)],
    lines: [line([(0, 0), (200, 0)]), line([(99, -32), (101, -32)])],
    labels: [label(0), label(1, height: 16)],
  }

  expect place(Diagram { ..contest, labels: [label(0)] }).outcomes
    == [:placed(rect(80, -13, 40, 10))]
  expect place(contest).outcomes == [:placed(rect(80, 3, 40, 10)), :placed(rect(80, -29, 40, 16))]
}

test "labels that share a line are packed around its midpoint, with no gaps" {
  crowd = Diagram { lines: [line([(0, 0), (1000, 0)])], labels: List.filled(10, label(0)) }
  lefts = place(crowd).outcomes
    .filter_map(outcome => if outcome is :placed(found) { some(Int(found.x)) } else { none })
  expect lefts.sorted() == [396, 396, 438, 438, 480, 480, 522, 522, 564, 564]
}

test "many labels can share a line" {
  crowd = Diagram { lines: [line([(0, 0), (10_000, 0)])], labels: List.filled(100, label(0)) }
  expect not place(crowd).outcomes.has(:unplaced)
}

test "a start or end label is placed exactly when it can be `gap + 3` from the other half" {
  // The label stops 5 or 6 short of the midpoint, which is 5.83 or 6.71 from its corner.
  (length, role, expected) = each<(Int, Role, Rect?)>(
    (70, :start, none),
    (71, :start, rect(2, -16, 28, 13)),
    (71, :end, none),
    (72, :start, rect(2, -16, 28, 13)),
    (72, :end, rect(42, -16, 28, 13)),
  )

  layout = place(Diagram {
    boxes: [rect(-80, -30, 80, 60), rect(length, -30, 80, 60)],
    lines: [line([(0, 0), (length, 0)])],
    labels: [label(0, role, 28, 13)],
  })

  if expected is some(spot) {
    expect layout.outcomes == [:placed(spot)]
  } else {
    expect layout.legend == [0]
  }
}

test "a start label doesn't reach past the midpoint of a slanting or stepped line" {
  path = each(
    line([(0, 0), (200, 40)]),
    line([(0, 0), (100, 0), (100, 40), (200, 40)]),
    line(List.filled_by(81, at => ((at + 1) / 2 * 5, at / 2))),
  )

  // The box leaves only 20 units of the start half, so just a key fits there.
  layout = place(Diagram {
    boxes: [rect(-80, -60, 160, 160)],
    lines: [path],
    labels: [label(0, :start, 80, 13)],
  })

  expect layout.outcomes[0] is :keyed(key) and key.rect.right() <= 100
}

test "the wide start and end labels of a slanting line don't change places" {
  layout = place(Diagram {
    lines: [line([(0, 0), (100, 20)])],
    labels: [label(0, :start, 120, 13), label(0, :end, 120, 13)],
  })

  expect layout.outcomes is [:placed(start), :placed(end)] and start.right() <= end.x
}

test "a start or end label may reach exactly as far as the midpoint" {
  // With a width of 108, the label's corner is at right angles to the line from (100, 20).
  (role, width) = (each(Role.start, Role.end), each(108, 109))
  corners: List<(Coordinate, Coordinate)> = [(0, 0), (100, 0), (100, 40), (200, 40)]
  layout = place(
    Diagram {
      boxes: [rect(-500, -3, 1000, 500), rect(-500, -500, 495, 1000)],
      lines: [line(if role == :start { corners } else { corners.reversed() })],
      labels: [label(0, role, width, 13)],
    },
    Options { gap: 5 },
  )

  expect (layout.outcomes[0] is :placed(_)) == (width == 108)
}

test "a label can follow a half that goes past the midpoint and doubles back" {
  hook = line([(0, 0), (0, -400), (100, -400), (100, 100)])
  expect place(Diagram { lines: [hook], labels: [label(0, :start)] }).outcomes
    == [:placed(rect(3, -10, 40, 10))]
}

test "a label is placed exactly when it can be `gap + 2 + clearance` from another line" {
  apart = each(21, 22)
  layout = place(Diagram {
    boxes: [rect(-100, -50, 400, 50)],
    lines: [line([(0, 0), (200, 0)]), line([(-100, apart), (300, apart)])],
    labels: [label(0)],
  })

  expect layout.outcomes == [if apart == 22 { :placed(rect(80, 3, 40, 10)) } else { :unplaced }]
}

test "a label slides over to make room for another" {
  // There's one free side, and the first label's best spot leaves too little at either end of it.
  lane = Diagram {
    boxes: [rect(-500, 1, 1000, 50), rect(-50, -50, 50, 50), rect(90, -50, 50, 50)],
    lines: [line([(0, 0), (90, 0)])],
    labels: [label(0), label(0)],
  }

  expect place(lane).outcomes.all(outcome => outcome is :placed(_))
}

test "an empty diagram has an empty layout" {
  expect place(Diagram { lines: [], labels: [] }).outcomes.is_empty()
}

test "a line of no length has no sides to put a label on" {
  expect place(Diagram { lines: [line([(5, 5), (5, 5)])], labels: [label(0)] }).outcomes
    == [:unplaced]
}

test "a line of no length still keeps another line's label away" {
  layout = place(Diagram {
    lines: [line([(0, 0), (200, 0)]), line([(100, -8), (100, -8)])],
    labels: [label(0), label(1)],
  })

  expect layout.outcomes == [:placed(rect(80, 3, 40, 10)), :unplaced]
}

test "a faulty diagram is refused" {
  expect place(Diagram { lines: [line([(5, 5)])], labels: [] }) fails :too_few_points(0)
  expect place(Diagram { lines: [], labels: [label(0)] }) fails :no_such_line(0)
}

fn problem_with(drawing: Diagram) -> Text? {
  _ = place(drawing) catch problem { return "{problem}" }
  none
}

test "a problem names the first faulty line, or else the first faulty label" {
  level = line([(0, 0), (200, 0)])
  expect problem_with(Diagram { lines: [level, line([(1, 1)])], labels: [label(5)] })
    == "line 1 has fewer than two points"
  expect problem_with(Diagram { lines: [level], labels: [label(0), label(5), label(-1)] })
    == "label 1 names a line that isn't in the diagram"
}
