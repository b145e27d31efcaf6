// Places the labels of long columns of parallel links, where each label's choice of side decides
// its neighbor's. However they're listed, they should take about as long.
import link_labels { Diagram, Label, Layout, Line, Options, Point, Rect, Role, place }
import random { Rng }

data Misplaced { label: Size }
data TooSlow { name: Text }

const count = 40_000

fn timed(name: Str, diagram: Diagram, options: Options = Options {}) -> (Layout, Duration) {
  started = Clock.monotonic()
  layout = place(diagram, options)
  took = Clock.monotonic() - started
  Console.print("{name}: {took}")
  (layout, took)
}

// The box is just above the first line, so every label has to go below its own.
fn under_heading(name: Str, order: [Int]) -> Duration {
  (layout, took) = timed(name, Diagram {
    boxes: [Rect { x: 0, y: -62, width: 200, height: 60 }],
    lines: List.filled_by(count, k => Line { points: [0, 200].map(x => Point { x, y: 28 * k }) }),
    labels: order.map(line => Label { line, width: 120, height: 13 }),
  })

  for label, line in order {
    expected = Rect { x: 40, y: 28 * line + 3, width: 120, height: 13 }
    if layout.outcomes[label] != :placed(expected) { fail Misplaced { label } }
  }

  took
}

type Order = forward | backward | shuffled | odd_ones_first | from_the_middle

fn arranged(order: Order, size: Size, edit rng: Rng) -> List<Int> {
  var lines = List<Int>.filled_by(size, k => k)
  match order {
    :forward => {}
    :backward => lines.reverse()
    :shuffled => rng.shuffle(edit lines)
    :odd_ones_first => lines.sort_by_int(k => 1 - k % 2)
    :from_the_middle => lines.sort_by_int(k => (k - size / 2).abs())
  }

  lines
}

// `covered` is how much of the first link's length a box is beside, on the side that labels prefer.
// If it's not all of it, that label has a dear way out.
data Column { is_row: Bool, scale: Int, length: Int, covered: Int, order: Order }

// There's room for one label between each two links, and there may be a box at the far end too.
fn time_column(column: Column, edit rng: Rng) -> Duration {
  (length, covered, scale) = (column.length, column.covered, column.scale)
  (size, role) = (count / 2, Role.all[rng.below(3)])
  sides = [-62, 28 * size - 26]
  boxes = sides.filter(side => side == sides[Int(column.is_row)] or rng.below(2) == 0).map(side => {
    (x, y) = column.turned((length - covered) * Int(role) / 2, side)
    (width, height) = column.turned(covered, 60)
    Rect { x, y, width, height }
  })

  lines = List.filled_by(size, k => {
    ends = [0, length].map(along => column.turned(along, 28 * k))
    Line { points: ends.map(((x, y)) => Point { x, y }) }
  })

  (width, height) = column.turned(if role == :middle { 120 } else { 80 }, 13)
  labels = arranged(column.order, size, edit rng).map(line => Label { line, role, width, height })
  options = Options { gap: 3 * scale, clearance: 4 * scale, padding: 2 * scale }
  timed("{column}, {role}", Diagram { boxes, lines, labels }, options).1
}

fn Column.turned(self, along: Int, across: Int) -> (Int, Int) {
  if @is_row { (across * @scale, along * @scale) } else { (along * @scale, across * @scale) }
}

// The margin is wide, since the machine may be busy. Quadratic time is 100 times as long.
fn check_time(name: Str, took: Duration, usual: Duration) {
  if took > usual * 10 + 2s { fail TooSlow { name } }
}

fn main() {
  downward = List<Int>.filled_by(count, k => k)
  usual = under_heading("from the bottom up", downward.reversed())
  check_time("from the top down", under_heading("from the top down", downward), usual)

  var rng = random.new(1)
  for (is_row, scale) in [(false, 1), (false, 100), (true, 1), (true, 100)] {
    for (length, covered) in [(200, 200), (1000, 1000), (1000, 400)] {
      for order in [Order.forward, Order.backward, Order.all[2 + rng.below(3)]] {
        column = Column { is_row, scale, length, covered, order }
        check_time("{column}", time_column(column, edit rng), usual)
      }
    }
  }
}
