import ./diagram { Line }
import ./samples { line, rect }

// How many of the lines have to be measured to find out whether a rectangle is free.
fn lines_measured(lines: [Line], area: Rect) -> Int {
  scene = Scene.new(Diagram { lines, labels: [] }, Options {})
  var measured = Set<Size>()
  for at, stroke in scene.strokes {
    if scene.stroke_index.find(area.bounds(9), found => found == at) == at {
      measured.add(stroke.line)
    }
  }

  measured.size
}

test "a spot between two layers is only measured against the links that pass near it" {
  links = List.filled_by(400, at => line([(0, at / 20 * 300), (5000, at % 20 * 300)]))
  expect lines_measured(links, rect(2500, 2900, 40, 13)) <= 60
}

test "a segment is never measured from far away, whatever its slope and its length" (
  segment: Segment,
  across: u8,
  down: u8,
) {
  // The spot is somewhere in the box that the segment spans.
  (from, to) = (segment.from, segment.to)
  spot =
    rect(from.x + (to.x - from.x) * across / 255, from.y + (to.y - from.y) * down / 255, 40, 13)
  far = 400 + max((to.x - from.x).abs(), (to.y - from.y).abs()) / 10
  if segment.keeps_away(spot, far) {
    expect lines_measured([Line { points: [from, to] }], spot) == 0
  }
}
