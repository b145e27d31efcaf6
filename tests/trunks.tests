// Labels that are drawn once, on the trunk that their lines share.
import link_labels { Diagram, Key, Label, Layout, Outcome, Rect, Role, place }
import random
import /src/samples { label, line, rect, twin, was_at }
import ./helpers/diagrams { without_marks }
import ./helpers/generators { Kind, generate }
import ./helpers/layouts { without_keys }
import ./model/judge
import ./model/plane { area_of, distance }
import ./model/twins

// Three links leave a box along one trunk, and fork at y = 100.
fn trident(labels: [Label], boxes: [Rect] = []) -> Diagram {
  Diagram {
    boxes: [rect(0, 0, 100, 40)] + boxes,
    lines: [
      line([(50, 40), (50, 100), (-50, 100), (-50, 160)]),
      line([(50, 40), (50, 100), (150, 100), (150, 160)]),
      line([(50, 40), (50, 160)]),
    ],
    labels,
  }
}

const on_trunk = Outcome.placed(rect(53, 42, 28, 13))
const on_left = Outcome.placed(rect(13, 84, 28, 13))
const on_right = Outcome.placed(rect(59, 84, 28, 13))

test "twins are drawn once, on their trunk" {
  role = each(Role.start, Role.end)
  var diagram = trident([0, 1, 2].map(at => twin(at, role)))
  if role == :end {
    for edit path in diagram.lines { path.points.reverse() }
  }

  expect place(diagram)
    == Layout { outcomes: [on_trunk, :shared(0), :shared(0)], legend: [], unplaced: [] }
}

test "labels with no mark share nothing" {
  diagram = without_marks(trident([twin(0), twin(1), twin(2)]))
  expect place(diagram).outcomes == [on_left, on_right, :unplaced]
}

test "nothing goes on a trunk that has a line with no twin" {
  odd = each(twin(2, mark: 2), Label { ..twin(2), mark: none }, twin(2, width: 29))
  expect place(trident([twin(0), twin(1), odd])).outcomes == [on_left, on_right, :unplaced]
}

test "marks make no difference to middle labels" {
  diagram = trident([0, 1, 2].map(at => twin(at, :middle)))
  expect place(diagram) == place(without_marks(diagram))
}

test "a label goes on a trunk exactly when it can be `gap + 2 + clearance` from the branches" {
  y = each(63, 64)
  lines = [-50, 150].map(x => line([(50, 40), (50, y), (x, y), (x, 160)]))
  diagram = Diagram { ..trident([twin(0), twin(1)]), lines }
  layout = place(diagram)
  if y == 64 {
    expect layout.outcomes == [on_trunk, :shared(0)]
  } else {
    expect layout.outcomes is [:placed(_), :placed(_)] and layout == place(without_marks(diagram))
  }
}

test "nothing goes on a trunk in the wrong half of one of its lines" {
  walled = trident([twin(0), twin(1)], [rect(0, 40, 48, 60), rect(52, 40, 48, 60)])
  lines = [30, 450].map(x => line([(50, 40), (50, 140), (x, 140)]))
  diagram = Diagram { ..walled, lines }
  expect place(diagram).outcomes == [:unplaced, :placed(rect(74, 124, 28, 13))]
  expect place(diagram) == place(without_marks(diagram))
}

test "one twin that forks early ends the trunk for those that run on together" {
  var diagram = Diagram {
    boxes: [rect(0, 0, 100, 40)],
    lines: [0, 100].map(x => line([(50, 40), (50, 140), (x, 140), (x, 160)])),
    labels: [twin(0), twin(1)],
  }

  expect place(diagram).outcomes == [on_trunk, :shared(0)]
  diagram.lines.push(line([(50, 40), (50, 48), (200, 48)]))
  diagram.labels.push(twin(2))
  expect place(diagram).outcomes == [:unplaced, :unplaced, :placed(rect(74, 51, 28, 13))]
}

test "a trunk may slant, however its lines are cut" {
  layout = place(Diagram {
    lines: [
      line([(0, 0), (60, 60), (200, 60)]),
      line([(0, 0), (30, 30), (30, 30), (90, 90), (90, 200)]),
    ],
    labels: [twin(0, width: 9), twin(1, width: 9)],
  })

  expect layout.outcomes is [:placed(found), :shared(0)] and found.x.abs() + found.y.abs() <= 20
}

test "a set lands where a single label would, at either end of a line that runs any way" {
  role = each(Role.start, Role.end)
  path = line([(0, 0), (each(-200, 0, 70), each(-90, 0, 300)), (500, 500)])
  alone = place(Diagram { lines: [path], labels: [twin(0, role)] })
  together = place(Diagram { lines: [path, path], labels: [twin(0, role), twin(1, role)] })
  expect together.outcomes == [alone.outcomes[0], :shared(0)]
}

test "two sets can share one trunk, and a repeated label isn't in either" {
  names = [2, 1, 0].map(at => twin(at, mark: 2))
  layout = place(trident([twin(0), twin(1), twin(2)] + names + [twin(0)]))
  expect layout.outcomes[..6]
    is [:placed(_), :shared(0), :shared(0), :placed(_), :shared(3), :shared(3)]
  expect layout.outcomes[6] == on_left
}

test "a set that loses its only spot to another label is tried alone" {
  // The short line's label has to go on its left, and there's room for just one there.
  walls = [rect(0, 40, 48, 40), rect(52, 58, 100, 22), rect(94, 40, 50, 20)]
  var diagram = trident([label(3, width: 20, height: 13), twin(0), twin(1), twin(2)], walls)
  diagram.lines.push(line([(92, 48), (92, 50)]))
  expect place(diagram).outcomes[..3] == [:placed(rect(69, 43, 20, 13)), on_left, on_right]
}

test "what stays on a trunk stands for the set, whichever twins had that place" {
  had = each<List<Int>>([0], [1], [2], [0, 1, 2])
  labels = [0, 1, 2].map(at => if had.has(at) { was_at(19, 60, twin(at)) } else { twin(at) })
  expect place(trident(labels)).outcomes == [:placed(rect(19, 60, 28, 13)), :shared(0), :shared(0)]
}

test "twins that don't stay beside their branches go on the trunk, even if there's only one" {
  left = was_at(13, 84, twin(0))
  expect place(trident([left, twin(1), twin(2)])).outcomes == [on_left, on_trunk, :shared(1)]
  expect place(trident([left, was_at(59, 84, twin(1)), twin(2)])).outcomes
    == [on_left, on_right, on_trunk]
}

test "a twin stays beside its branch, whether its set stays on the trunk before or after it" {
  (right, kept) = (was_at(59, 84, twin(1)), Outcome.placed(rect(19, 60, 28, 13)))
  labels =
    each([was_at(19, 60, twin(0)), right, twin(2)], [twin(0), right, was_at(19, 60, twin(2))])
  expect place(trident(labels)).outcomes == [kept, on_right, :shared(0)]
}

test "only the first former place that's free on a trunk is kept" {
  labels = [was_at(19, 80, twin(0)), was_at(19, 60, twin(1)), was_at(53, 50, twin(2))]
  expect place(trident(labels)).outcomes == [:placed(rect(19, 60, 28, 13)), :shared(0), :shared(0)]
}

test "a twin can't stay beside another's branch, or on a trunk that has a line with no twin" {
  expect place(trident([twin(0), was_at(13, 84, twin(1)), twin(2)])).outcomes
    == [on_trunk, :shared(0), :shared(0)]
  expect place(trident([was_at(19, 60, twin(0)), twin(1)])).outcomes == [on_left, on_right]
}

test "a trunk is left bare when all of its twins stay elsewhere, and isn't kept from others" {
  labels = [was_at(13, 84, twin(0)), was_at(59, 84, twin(1)), twin(0, mark: 2), twin(1, mark: 2)]
  var diagram = trident(labels)
  diagram.lines.truncate(2)
  expect place(diagram).outcomes == [on_left, on_right, on_trunk, :shared(2)]
}

test "a place on a trunk takes its turn as the twin that had it" {
  names = [was_at(19, 55, twin(0, mark: 2)), twin(1, mark: 2), twin(2, mark: 2)]
  layout = place(trident([twin(0), twin(1)] + names + [was_at(19, 60, twin(2))]))
  expect layout.outcomes[..3] == [on_trunk, :shared(0), :placed(rect(19, 55, 28, 13))]
}

// These leave the trunk room for a key, and no more.
const narrows: List<Rect> = [rect(0, 40, 30, 40), rect(70, 40, 30, 40)]
const trunk_key = Outcome.keyed(Key { number: 1, rect: rect(53, 42, 12, 12) })

test "even one twin that has no place gets a key on the trunk" {
  expect place(trident([twin(0), twin(1), twin(2)], narrows))
    == Layout { outcomes: [on_left, on_right, trunk_key], legend: [2], unplaced: [] }
}

test "twins that have no place share one key" {
  expect place(trident([0, 1, 2].map(at => twin(at, width: 120)), narrows))
    == Layout { outcomes: [trunk_key, :shared(0), :shared(0)], legend: [0], unplaced: [] }
}

// Adds a label far from the trident, on a line that only has room for its key.
fn add_keyed_label(edit diagram: Diagram) {
  y = 1000 * diagram.lines.size
  diagram.labels.push(label(diagram.lines.size, height: 30))
  diagram.lines.push(line([(0, y), (100, y)]))
  diagram.boxes.extend([rect(-99, y - 27, 300, 10), rect(-99, y + 17, 300, 10)])
}

test "a key on a trunk is numbered as the first twin that it stands for" {
  var diagram = trident([twin(0), twin(1)], narrows)
  add_keyed_label(edit diagram)
  diagram.labels.push(twin(2))
  add_keyed_label(edit diagram)
  expect place(diagram).legend == [2, 3, 4]
}

test "shared labels take no key numbers" {
  var diagram = trident([0, 1, 2].map(at => twin(at, width: 120)), narrows)
  for _ in 0..9 { add_keyed_label(edit diagram) }
  layout = place(diagram)
  expect layout.legend == [0, 3, 4, 5, 6, 7, 8, 9, 10, 11]
  expect layout.outcomes[10] is :keyed(key) and key.number == 9 and key.rect.width == 12
}

test "twins are keyed or reported alone if their key is too wide for the trunk" {
  var diagram = trident([], narrows)
  for _ in 0..9 { add_keyed_label(edit diagram) }
  diagram.labels.extend([0, 1, 2].map(at => twin(at, width: 120)))
  layout = place(diagram)
  expect layout.legend[9..] == [9, 10] and layout.unplaced == [11]
}

test "twins get their trunk back from a key that's too late for a narrow number" {
  // The last label's narrow key takes the trunk's only spot, and its wide one doesn't fit.
  walls = [rect(0, 40, 51, 40), rect(51, 56, 100, 24), rect(76, 40, 50, 20)]
  var diagram = trident([0, 1, 2].map(at => twin(at, width: 1000)), walls)
  diagram.boxes.extend([rect(-300, 0, 9, 200), rect(300, 0, 9, 200)])
  for _ in 0..8 { add_keyed_label(edit diagram) }
  diagram.labels.push(label(diagram.lines.size))
  diagram.lines.push(line([(74, 42), (74, 54)]))

  layout = place(diagram)
  expect layout.outcomes[..3] == [trunk_key, :shared(0), :shared(0)]
  expect layout.legend == [0, 3, 4, 5, 6, 7, 8, 9, 10] and layout.unplaced == [11]
}

test "a thousand twins share one label" {
  lines = List.filled_by(1000, k => {
    line([(50, 40), (50, 100), (100 + 60 * k, 100), (100 + 60 * k, 160)])
  })

  layout = place(Diagram { ..trident(List.filled_by(1000, k => twin(k))), lines })
  expect layout.outcomes == [on_trunk] + List.filled(999, Outcome.shared(0))
}

test "a twin is only placed or keyed alone when its trunk has no free spot" (seed: u32) {
  expect_trunks_first(:forking, seed)
}

test "a twin that doesn't stay still tries its trunk first" (seed: u32) {
  expect_trunks_first(:edited, seed)
}

fn expect_trunks_first(kind: Kind, seed: u32) {
  var rng = random.new(seed)
  (diagram, options) = generate(kind, edit rng)
  layout = place(diagram, options)
  staying = judge.staying_outcomes(diagram, options)
  for at, outcome in layout.outcomes {
    if staying[at] is not :unplaced { continue }
    rect = judge.rect_of(outcome) else continue
    trunk = twins.on_trunk(diagram, at) else continue
    if distance(area_of(rect), trunk.own) < F64(options.gap + 2) - 1e-6 { continue }

    others = if outcome is :placed(_) { without_keys(layout) } else { layout }
    expect judge.free_spot(diagram, options, others, at, trunk, rect.width, rect.height) is none
  }
}
