// Keys, and which labels get the narrow ones. Those on a trunk are in tests/trunks.tests.
import link_labels { Diagram, Key, Label, Options, place }
import random
import /src/samples { label, line, rect }
import ./helpers/generators { Kind, generate, pocketed_diagram }
import ./helpers/layouts { drawn_for }
import ./model/judge

// A level line with walls on both sides, each `room` away from it.
fn corridor(room: Int, length: Int, labels: [Label]) -> Diagram {
  Diagram {
    boxes: [rect(-500, -room - 50, length + 1000, 50), rect(-500, room, length + 1000, 50)],
    lines: [line([(0, 0), (length, 0)])],
    labels,
  }
}

test "a label with no room gets a key, in its own half" {
  layout =
    place(corridor(17, 200, [label(0), label(0, :end, height: 13), label(0, :start, height: 30)]))
  expect layout.legend == [1, 2] and layout.unplaced.is_empty()
  expect layout.outcomes == [
    :placed(rect(80, -13, 40, 10)),
    :keyed(Key { number: 1, rect: rect(188, -15, 12, 12) }),
    :keyed(Key { number: 2, rect: rect(0, -15, 12, 12) }),
  ]
}

test "a label with no room for a key is reported" {
  layout = place(corridor(16, 200, [label(0, height: 13), label(0)]))
  expect layout.outcomes[0] == :unplaced and layout.unplaced == [0] and layout.legend.is_empty()
}

test "each key is as wide as its number needs" {
  layout = place(corridor(17, 5000, List.filled(101, label(0, height: 30))))
  expect layout.legend == List<Size>.filled_by(101, at => at)
  for at, outcome in layout.outcomes {
    expect outcome is :keyed(key)
      and key.number == at + 1
      and key.rect.width == 6 + 6 * "{at + 1}".size
  }
}

test "nine keys are still given out when wider ones don't fit" {
  options = Options { digit_width: 5000 }
  layout = place(corridor(17, 1000, List.filled(11, label(0, :start, height: 30))), options)
  expect layout.legend.size == 9 and layout.unplaced == [9, 10]
}

test "an early label gets a narrow key that a later one had no use for" {
  // Line 0 has room for one narrow key, and label 10 would like it more than label 0 would.
  layout = place(Diagram {
    boxes: [
      rect(-500, 1, 1500, 50),
      rect(-500, -50, 558, 50),
      rect(74, -50, 900, 50),
      rect(-50, 100, 50, 2000),
    ],
    lines: List.filled_by(10, k => line([(0, 200 * k), (200, 200 * k)])),
    labels: List.filled_by(10, k => label(k, :start, 120, 13)) + [label(0, :middle, 120, 13)],
  })

  expect layout.outcomes[0] == :keyed(Key { number: 1, rect: rect(60, -15, 12, 12) })
  expect layout.legend == [0, 1, 2, 3, 4, 5, 6, 7, 8, 9] and layout.unplaced == [10]
}

test "early labels get their keys when each one that does so puts another later key over the limit" {
  // Each line has room for one key, which its middle label would like more than its start label.
  layout = place(
    Diagram {
      boxes: List.filled_by(100, k => k).flat_map(k => [
        rect(-500, 100 * k + 1, 1500, 50),
        rect(-500, 100 * k - 50, 558, 50),
        rect(74, 100 * k - 50, 900, 50),
      ]),
      lines: List.filled_by(100, k => line([(0, 100 * k), (200, 100 * k)])),
      labels: List.filled_by(
        200,
        at => label(at % 100, if at < 100 { :start } else { :middle }, 120, 13),
      ),
    },
    Options { digit_width: 0 },
  )

  expect layout.legend[..99] == List<Size>.filled_by(99, at => at) and layout.legend.size == 100
}

test "no label is reported or has a wider key while it has room for a later label's key" (
  seed: u32,
) {
  var rng = random.new(seed)
  var (diagram, _) = generate(each(Kind.pocketed, Kind.jostling, Kind.forking), edit rng)
  for edit label in diagram.labels { label.height += 100 }
  expect_narrow_keys_first(diagram, Options { digit_width: rng.below(12) })
}

test "among a hundred keys, no label misses one as narrow as a later label's" {
  var rng = random.new(each(0..5))
  diagram = pocketed_diagram(110, edit rng)
  expect place(diagram, Options { digit_width: 3 }).legend.size >= 99
  expect_narrow_keys_first(diagram, Options { digit_width: 3 })
}

fn expect_narrow_keys_first(diagram: Diagram, options: Options) {
  layout = place(diagram, options)
  for at in 0..layout.outcomes.size {
    drawn = drawn_for(layout, at)
    if drawn is :placed(_) { continue }

    var widths = Set<Int>()
    for later in layout.outcomes[at + 1..] {
      if later is :keyed(key) { widths.add(key.rect.width) }
    }

    for width in widths {
      if drawn is :keyed(own) and own.rect.width <= width { continue }
      expect judge.missed_spot(diagram, options, layout, at, width, options.key_size) is none
    }
  }
}

test "no label moves or loses its place for a key" (seed: u32) {
  var rng = random.new(seed)
  (diagram, _) = generate(each(Kind.crowded, Kind.forking), edit rng)
  with_keys = place(diagram, Options { key_size: 4 })
  for at, outcome in place(diagram, Options { key_size: 1_000_000 }).outcomes {
    if outcome is :placed(_) or with_keys.outcomes[at] is :placed(_) {
      expect with_keys.outcomes[at] == outcome
    }
  }
}
