// Which labels get the narrow keys.
import link_labels { Diagram, Key, Options, place }
import /src/samples { label, line, rect }

test "an early label gets a narrow key that a later one had no use for" {
  // Line 0 has room for one narrow key, and label 10 would like it more than label 0 would.
  layout = place(Diagram {
    boxes: [
      rect(-500, 1, 1500, 50),
      rect(-500, -50, 558, 50),
      rect(74, -50, 900, 50),
      rect(-50, 100, 50, 2000),
    ],
    lines: List.filled_by(10, k => line([(0, 200 * k), (200, 200 * k)])),
    labels: List.filled_by(10, k => label(k, :start, 120, 13)) + [label(0, :middle, 120, 13)],
  })

  expect layout.outcomes[0] == :keyed(Key { number: 1, rect: rect(60, -15, 12, 12) })
  expect layout.legend == [0, 1, 2, 3, 4, 5, 6, 7, 8, 9] and layout.unplaced == [10]
}

test "early labels get their keys when each one that does so puts another later key over the limit" {
  // Each line has room for one key, which its middle label would like more than its start label.
  layout = place(
    Diagram {
      boxes: List.filled_by(100, k => k).flat_map(k => [
        rect(-500, 100 * k + 1, 1500, 50),
        rect(-500, 100 * k - 50, 558, 50),
        rect(74, 100 * k - 50, 900, 50),
      ]),
      lines: List.filled_by(100, k => line([(0, 100 * k), (200, 100 * k)])),
      labels: List.filled_by(
        200,
        at => label(at % 100, if at < 100 { :start } else { :middle }, 120, 13),
      ),
    },
    Options { digit_width: 0 },
  )

  expect layout.legend[..99] == List<Size>.filled_by(99, at => at) and layout.legend.size == 100
}
