// The rules for where a label may be, as the claims state them. None of this is compiled, and it
// mustn't be merged with the code in board.stet, which it's there to check.
import ./diagram { Label, Line, Options }
import ./geometry { Rect, Segment }
import ./route { Route }

// A label is from `gap` to `gap + 2` away from its own line, and every other line is farther off
// than that by the clearance.
pub spec fn belongs_to_line(rect: Rect, own: Int, lines: [Line], options: Options) -> Bool {
  every at, line in lines {
    if at == own {
      comes_within(line, rect, options.gap + 2) and not comes_within(line, rect, options.gap)
    } else {
      not comes_within(line, rect, options.gap + 2 + options.clearance)
    }
  }
}

// Whatever the options are, a reader can't be misled. No line touches the label, and its own line
// is reached before any other is.
pub proof fn no_line_is_mistaken(rect: Rect, own: Size, lines: [Line], options: Options) {
  require own < lines.size, belongs_to_line(rect, own, lines, options)

  claim every line in lines { not comes_within(line, rect, 1) }
  claim any distance: Int {
    every at, line in lines { comes_within(line, rect, distance) == (at == own) }
  }

  // What's within one distance is within a larger one.
  prove every segment: Segment {
    (if segment.comes_within(rect, 1) { segment.comes_within(rect, options.gap) })
      and (if segment.comes_within(rect, options.gap) {
        segment.comes_within(rect, options.gap + 2)
      })
      and if segment.comes_within(rect, options.gap + 2) {
        segment.comes_within(rect, options.gap + 2 + options.clearance)
      }
  }
}

// A start or end label is at least a unit farther from the other half than its line can be.
pub spec fn is_in_its_half(rect: Rect, label: Label, route: Route, options: Options) -> Bool {
  match label.role {
    :start => every segment in route.second_half { not segment.comes_within(rect, options.gap + 3) }
    :middle => true
    :end => every segment in route.first_half { not segment.comes_within(rect, options.gap + 3) }
  }
}

pub spec fn are_apart(a: Rect, b: Rect, padding: Int) -> Bool {
  a.x + a.width + padding <= b.x
    or b.x + b.width + padding <= a.x
    or a.y + a.height + padding <= b.y
    or b.y + b.height + padding <= a.y
}

pub spec fn comes_within(line: Line, rect: Rect, distance: Int) -> Bool {
  any at in 0..line.points.size - 1 {
    Segment { from: line.points[at], to: line.points[at + 1] }.comes_within(rect, distance)
  }
}
