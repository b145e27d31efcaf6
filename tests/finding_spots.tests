// A label finds a free spot wherever there is one.
import link_labels { Diagram, Label, Line, Options, Rect, place }
import random
import /src/samples { label, line, rect }
import ./helpers/diagrams { walls_around }
import ./helpers/generators { Kind, any_options, curve, generate, wandering_line }
import ./helpers/layouts { drawn_for, without_keys }
import ./model/judge
import ./model/plane { area_of, dots }

fn fits_walled_in(path: Line, room: Rect) -> Bool {
  labels = [label(0, :middle, room.width, room.height)]
  place(Diagram {
    boxes: walls_around(area_of(room), Options {}.padding),
    lines: [path],
    labels,
  }).outcomes == [:placed(room)]
}

test "a label can lie across the tip of a bend" {
  expect fits_walled_in(line([(0, 50), (50, 0), (100, 50)]), rect(30, -13, 40, 10))
  expect fits_walled_in(line([(0, 50), (50, 0), (50, 0), (100, 50)]), rect(30, -13, 40, 10))
  expect fits_walled_in(line([(0, 0), (50, 0), (0, 40)]), rect(53, -5, 40, 10))
}

test "a label can face the outside of a bend with a corner" {
  expect fits_walled_in(line([(0, 0), (100, 0), (100, 50)]), rect(103, -13, 40, 10))
}

test "a spot is found halfway around a bend, when another line blocks both sides of it" {
  layout = place(
    Diagram {
      boxes: [rect(-500, 0, 490, 500)],
      lines: [line([(-10, 0), (0, 0), (0, 200)]), line([(-514, -500), (486, 500)])],
      labels: [label(0, :middle, 4, 4)],
    },
    Options { gap: 100, clearance: 0 },
  )

  expect layout.outcomes[0] is :placed(found) and found.x > 0 and found.bottom() < 0
}

test "a curve that's been flattened into single steps has room for a label at its middle" {
  stairs = line(List.filled_by(401, at => ((at + 1) / 2, at / 2)))
  [outcome] =
    place(Diagram { lines: [stairs], labels: [label(0)] }).outcomes else panic("one label")
  expect outcome is :placed(found) and (found.x + 20 + found.y + 5 - 200).abs() <= 4
}

test "a label can be anywhere beside a bend that's near the end of its line" {
  expect fits_walled_in(line([(100, 0), (101, 0), (101, 50)]), rect(61, -13, 40, 10))
}

test "a label of odd width slides past a bend until just its corner is beside the line" {
  expect fits_walled_in(line([(0, 50), (0, 0), (100, 0)]), rect(-41, -13, 41, 10))
  expect fits_walled_in(line([(100, 0), (0, 0), (0, 50)]), rect(-41, -13, 41, 10))
}

test "a label is only keyed or reported when it has no free spot" (seed: u32) {
  expect_no_missed_spot(each(Kind.crowded, Kind.forking), seed)
}

test "no free spot is missed among labels that stay" (seed: u32) {
  expect_no_missed_spot(:edited, seed)
}

fn expect_no_missed_spot(kind: Kind, seed: u32) {
  var rng = random.new(seed)
  (diagram, options) = generate(kind, edit rng)
  layout = place(diagram, options)
  labels_only = without_keys(layout)
  for at, label in diagram.labels {
    if drawn_for(layout, at) is :placed(_) { continue }
    expect judge.missed_spot(diagram, options, labels_only, at, label.width, label.height) is none
  }

  key_width = judge.key_width(layout.legend.size + 1, options)
  for at in layout.unplaced {
    expect judge.missed_spot(diagram, options, layout, at, key_width, options.key_size) is none
  }
}

type Drawing = bends | tight_bends | coarse_curve | fine_curve | single_steps

test "a label finds the one spot that's left for it" (seed: u32, drawing: Drawing) {
  var rng = random.new(seed)
  line = match drawing {
    :bends => wandering_line(edit rng, 200)
    :tight_bends => wandering_line(edit rng, 12)
    :coarse_curve => curve(edit rng, 4 + rng.below(10))
    :fine_curve => curve(edit rng, 20 + rng.below(80))
    :single_steps => curve(edit rng, 400)
  }

  options = Options { ..any_options(edit rng), gap: [1, 3, 3, 10, 40, 100][rng.below(6)] }
  for _ in 0..10 {
    label = Label { line: 0, width: rng.below(70), height: rng.below(25) }
    (x, y) = (rng.below(400) - 130, rng.below(400) - 110)
    start = area_of(Rect { x, y, width: label.width, height: label.height })
    spot = judge.spot_toward(dots(line), start, options.gap) else continue
    diagram = Diagram {
      boxes: walls_around(spot.room, options.padding),
      lines: [line],
      labels: [label],
    }

    layout = place(diagram, options)
    expect layout.outcomes[0] is :placed(_) and judge.fault(diagram, options, layout) is none
  }
}
