// Labels that stay where they were in the last layout.
import link_labels { Diagram, Label, Rect, Role, place }
import random
import /src/samples { label, line, rect, was_at }
import ./helpers/generators { Kind, generate }
import ./helpers/layouts { corner_of }
import ./model/judge

fn level_line(labels: [Label]) -> Diagram { Diagram { lines: [line([(0, 0), (200, 0)])], labels } }

test "a label stays put when the line that pushed it aside is deleted" {
  var diagram = level_line([label(0)])
  diagram.lines.push(line([(0, -18), (200, -18)]))
  expect place(diagram).outcomes == [:placed(rect(80, 3, 40, 10))]
  expect place(level_line([label(0)])).outcomes == [:placed(rect(80, -13, 40, 10))]
  expect place(level_line([was_at(80, 3, label(0))])).outcomes == [:placed(rect(80, 3, 40, 10))]
}

test "a label stays at its present size, far from the spot that it prefers" {
  expect place(level_line([was_at(20, 3, label(0, width: 60))])).outcomes
    == [:placed(rect(20, 3, 60, 10))]
  expect place(level_line([was_at(30, 3, label(0, :start))])).outcomes
    == [:placed(rect(30, 3, 40, 10))]
}

test "an end label stays just past the midpoint of a line that has grown" {
  (lines, end) = ([line([(0, 0), (330, 0)])], label(0, :end, 28))
  expect place(Diagram { lines, labels: [end] }).outcomes == [:placed(rect(302, -13, 28, 10))]
  expect place(Diagram { lines, labels: [was_at(172, -13, end)] }).outcomes
    == [:placed(rect(172, -13, 28, 10))]
}

test "a label loses its former place if a new height leaves it too far from its line, or too near" {
  expected = each(rect(20, -13, 40, 9), rect(180, -11, 40, 8), rect(180, -14, 40, 11))
  labels = [was_at(20, -13, label(0, height: expected.height))]
  expect place(Diagram { lines: [line([(0, 0), (400, 0)])], labels }).outcomes
    == [:placed(expected)]
}

test "a label that stays comes before an earlier one that has no former place" {
  expect place(level_line([label(0), was_at(80, -13, label(0))])).outcomes
    == [:placed(rect(80, 3, 40, 10)), :placed(rect(80, -13, 40, 10))]
}

test "a label that stays doesn't slide over to make room for another" {
  var lane = Diagram {
    boxes: [rect(-500, 1, 1000, 50), rect(-50, -50, 50, 50), rect(90, -50, 50, 50)],
    lines: [line([(0, 0), (90, 0)])],
    labels: [label(0), label(0)],
  }

  expect place(lane).outcomes == [:placed(rect(4, -13, 40, 10)), :placed(rect(46, -13, 40, 10))]

  lane.labels[0] = was_at(25, -13, label(0))
  layout = place(lane)
  expect layout.outcomes[0] == :placed(rect(25, -13, 40, 10))
  expect layout.outcomes[1] is :keyed(key) and key.number == 1 and layout.legend == [1]
}

test "of two former places that are too close, the earlier label keeps its own" {
  x = each(51, 52)
  second = if x == 52 { rect(52, 3, 40, 10) } else { rect(80, -13, 40, 10) }
  expect place(level_line([was_at(10, 3, label(0)), was_at(x, 3, label(0))])).outcomes
    == [:placed(rect(10, 3, 40, 10)), :placed(second)]
}

test "a label stays exactly when the rules allow it, and is otherwise laid out afresh" {
  (role, x, y, stays) = each<(Role, Int, Int, Bool)>(
    (:middle, 20, 2, false),  // It's too near its own line, and then too far.
    (:middle, 20, 4, true),
    (:middle, 20, 5, false),
    (:middle, 20, -5, false),
    (:middle, 500_000_000, -500_000_000, false),
    (:middle, 12, -13, true),  // The box needs its padding.
    (:middle, 11, -13, false),
    (:middle, 150, 3, true),  // The other line needs its clearance.
    (:middle, 150, 4, false),
    (:start, 54, 3, true),  // It has to stop short of the other half.
    (:start, 55, 3, false),
    (:end, 106, 3, true),
    (:end, 105, 3, false),
    (:middle, 204, -5, true),  // No search would go off the end.
    (:middle, 205, -5, false),
  )

  afresh = Diagram {
    boxes: [rect(0, -20, 10, 10)],
    lines: [line([(0, 0), (200, 0)]), line([(150, 22), (200, 22)])],
    labels: [label(0, role)],
  }

  layout = place(Diagram { ..afresh, labels: [was_at(x, y, label(0, role))] })
  if stays {
    expect layout.outcomes == [:placed(rect(x, y, 40, 10))]
  } else {
    expect layout == place(afresh)
  }
}

test "a label that can't stay doesn't keep a later one from staying" {
  layout = place(level_line([was_at(150, 3, label(0, :start)), was_at(150, 3, label(0))]))
  expect layout.outcomes == [:placed(rect(0, -13, 40, 10)), :placed(rect(150, 3, 40, 10))]
}

test "a key doesn't go to its label's former place" {
  walls: List<Rect> = [rect(-500, -67, 1200, 50), rect(-500, 17, 1200, 50)]
  afresh = Diagram { ..level_line([label(0, height: 30)]), boxes: walls }
  layout = place(Diagram { ..afresh, labels: [was_at(20, 3, label(0, height: 30))] })
  expect layout.legend == [0] and layout == place(afresh)
}

test "a label can stay beside a line of no length" {
  diagram = Diagram { lines: [line([(5, 5), (5, 5)])], labels: [was_at(0, 8, label(0))] }
  expect place(diagram).outcomes == [:placed(rect(0, 8, 40, 10))]
}

test "a label may stay off an end of its line, in its former place" {
  layout = place(Diagram {
    boxes: [rect(10, -50, 200, 100)],
    lines: [line([(0, 0), (5, 0), (200, 0)])],
    labels: [was_at(-32, -13, label(0, :start))],
  })

  expect layout.outcomes == [:placed(rect(-32, -13, 40, 10))]
}

test "a label can stay beyond the range of a point" {
  edge = line([(100_000_000, 0), (100_000_000, 200)])
  expect place(Diagram { lines: [edge], labels: [was_at(100_000_003, 7, label(0))] }).outcomes
    == [:placed(rect(100_000_003, 7, 40, 10))]
}

test "an edited diagram follows every rule, and each label that can stay does" (seed: u32) {
  var rng = random.new(seed)
  (diagram, options) = generate(:edited, edit rng)
  layout = place(diagram, options)
  expect judge.fault(diagram, options, layout) is none
  for at, outcome in judge.staying_outcomes(diagram, options) {
    expect outcome is :unplaced or layout.outcomes[at] == outcome
  }
}

test "former places that can't be kept make no difference" (seed: u32) {
  var rng = random.new(seed)
  var (diagram, options) = generate(:edited, edit rng)
  layout = place(diagram, options)
  for at, outcome in judge.staying_outcomes(diagram, options) {
    if outcome is :unplaced { diagram.labels[at].former_place = none }
  }

  expect place(diagram, options) == layout
}

// Which labels are given a former place besides those that were placed.
type Others = have_none | keep_old_ones | follow_their_twins

test "no label moves when an unchanged diagram is laid out again" (seed: u32, others: Others) {
  var rng = random.new(seed)
  var (diagram, options) = generate(each(Kind.crowded, Kind.forking, Kind.edited), edit rng)
  before = place(diagram, options)
  for at, edit label in diagram.labels {
    if before.outcomes[at] is :placed(_) or others == :follow_their_twins {
      label.former_place = corner_of(before, at)
    } else if others == :have_none {
      label.former_place = none
    }
  }

  after = place(diagram, options)
  for at, outcome in before.outcomes {
    expect corner_of(before, at) is none or after.outcomes[at] == outcome
  }
}
