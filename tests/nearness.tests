// Labels that land near the place that they're meant for.
import link_labels { Diagram, Label, Length, Options, Role, place }
import random
import /src/samples { label, line, rect }
import ./helpers/generators { Kind, Link, generate, link_between_boxes }
import ./model/judge
import ./model/plane { area_of }
import ./model/straying
import ./model/twins

test "a wide start or end label stays at its end, and doesn't go to a bend" {
  path = line([(0, 0), (290, 95), (290, 190)])
  expect place(Diagram { lines: [path], labels: [label(0, :end, 100, 13)] }).outcomes
    == [:placed(rect(293, 178, 100, 13))]

  layout = place(Diagram {
    boxes: [rect(240, 190, 100, 60)],
    lines: [line([(290, 190), (290, 95), (0, 0)])],
    labels: [label(0, :start, 100, 13)],
  })

  expect layout.outcomes == [:placed(rect(293, 175, 100, 13))]
}

test "an end label of any width goes to the end of a link with rounded corners" {
  width = each<Length>(28, 60, 100)
  layout = place(Diagram {
    boxes: [rect(150, 100, 100, 60)],
    lines: [line([(0, 0), (0, 42), (2, 48), (8, 50), (192, 50), (198, 52), (200, 58), (200, 100)])],
    labels: [label(0, :end, width, 13)],
  })

  expect layout.outcomes == [:placed(rect(203, 85, width, 13))]
}

test "a wide middle label stays at the midpoint, and doesn't go to a bend" {
  path = line([(0, 0), (290, 95), (290, 490)])
  expect place(Diagram { lines: [path], labels: [label(0, :middle, 100, 13)] }).outcomes
    == [:placed(rect(293, 134, 100, 13))]
}

test "a wide label on a slanting line takes the side where it's at its end and doesn't stick out" {
  (role, expected) = each((Role.start, rect(9, -9, 100, 13)), (Role.end, rect(191, 296, 100, 13)))
  expect place(Diagram {
    lines: [line([(0, 0), (300, 300)])],
    labels: [label(0, role, 100, 13)],
  }).outcomes == [:placed(expected)]
}

test "only a label that's alone on a level line goes far so as not to stick out past its end" {
  // A line crosses near the start, and before it there's only room for half of the label.
  var diagram = Diagram {
    lines: [line([(0, 0), (600, 0)]), line([(60, -50), (60, 50)])],
    labels: [label(0, :start, 100, 13)],
  }

  expect place(diagram).outcomes == [:placed(rect(69, -16, 100, 13))]
  diagram.labels.push(label(0, :end))
  expect place(diagram).outcomes[0] == :placed(rect(-49, -16, 100, 13))
}

test "an end label goes behind a box if it's alone on its line, and otherwise sticks out" {
  var diagram = Diagram {
    boxes: [rect(535, -50, 10, 100)],
    lines: [line([(0, 0), (600, 0)])],
    labels: [label(0, :end, 100, 13)],
  }

  expect place(diagram).outcomes == [:placed(rect(433, -16, 100, 13))]
  diagram.labels.push(label(0, :start))
  expect place(diagram).outcomes
    == [:placed(rect(547, -16, 100, 13)), :placed(rect(0, -13, 40, 10))]
}

test "a label goes back to its midpoint once the others have moved out of the way" {
  layout = place(Diagram {
    lines: [line([(90, 0), (260, 0)]), line([(60, 30), (180, 30)]), line([(100, -60), (100, 140)])],
    labels: [label(1, :middle, 90, 10), label(1, :middle, 20, 10), label(1, :middle, 90, 20)],
  })

  expect layout.outcomes == [
    :placed(rect(109, 17, 90, 10)),
    :placed(rect(110, 33, 20, 10)),
    :placed(rect(132, 33, 90, 20)),
  ]
}

test "a start or end label with a free spot within 8 of its end lands within 30" (
  seed: u32,
  link: Link,
) {
  var rng = random.new(seed)
  var diagram = link_between_boxes(link, edit rng)
  (role, width) = (each(Role.start, Role.end), 28 + rng.below(73))
  diagram.labels.push(Label { line: 0, role, width, height: 13 })
  layout = place(diagram)

  setting = twins.alone(diagram, 0)
  end = setting.own[if role == :start { 0 } else { setting.own.size - 1 }]
  is_at_end = layout.outcomes[0] is :placed(rect) and straying.from_dot(area_of(rect), end) <= 30.0
  expect is_at_end
    or judge.free_spot_where(diagram, Options {}, layout, 0, setting, width, 13, area => {
      straying.from_dot(area, end) <= 8.0
    }) is none
}

test "a label that has a diagram to itself has no free spot that's much nearer" (
  seed: u32,
  role: Role,
) {
  var rng = random.new(seed)
  var (diagram, options) = generate(each(Kind.crowded, Kind.one_link), edit rng)
  diagram.labels = [Label { line: 0, role, width: rng.below(150), height: rng.below(25) }]
  expect straying.nearer_spot(diagram, options, place(diagram, options), 0) is none
}

test "no label or key that's drawn afresh has a free spot that's much nearer" (seed: u32) {
  var rng = random.new(seed)
  kind = each(Kind.crowded, Kind.forking, Kind.edited, Kind.jostling)
  (diagram, options) = generate(kind, edit rng)
  layout = place(diagram, options)
  for at, outcome in judge.staying_outcomes(diagram, options) {
    expect outcome is not :unplaced or straying.nearer_spot(diagram, options, layout, at) is none
  }
}
