// Places the labels of long columns of parallel links, where each label's choice of side decides
// its neighbor's. However they're listed, they should take about as long.
import link_labels { Diagram, Label, Layout, Line, Point, Rect, place }

data Misplaced { label: Size }
data TooSlow { name: Text }

const count = 40_000

fn timed(name: Str, diagram: Diagram) -> (Layout, Duration) {
  started = Clock.monotonic()
  layout = place(diagram)
  took = Clock.monotonic() - started
  Console.print("{name}: {took}")
  (layout, took)
}

// The box is just above the first line, so every label has to go below its own.
fn under_heading(name: Str, order: [Int]) -> Duration {
  (layout, took) = timed(name, Diagram {
    boxes: [Rect { x: 0, y: -62, width: 200, height: 60 }],
    lines: List.filled_by(count, k => Line { points: [0, 200].map(x => Point { x, y: 28 * k }) }),
    labels: order.map(line => Label { line, width: 120, height: 13 }),
  })

  for label, line in order {
    expected = Rect { x: 40, y: 28 * line + 3, width: 120, height: 13 }
    if layout.outcomes[label] != :placed(expected) { fail Misplaced { label } }
  }

  took
}

// The margin is wide, since the machine may be busy. Quadratic time is 100 times as long.
fn check_time(name: Str, took: Duration, usual: Duration) {
  if took > usual * 10 + 2s { fail TooSlow { name } }
}

fn main() {
  downward = List<Int>.filled_by(count, k => k)
  usual = under_heading("from the bottom up", downward.reversed())
  check_time("from the top down", under_heading("from the top down", downward), usual)
}
