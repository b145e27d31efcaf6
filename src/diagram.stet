// What the user provides.
import ./geometry { Distance, Length, Point, Rect }

// A line's start is its first point.
pub data Line { points: List<Point> }

// The part of its line that a label is meant for.
pub type Role = start | middle | end

// `line` is an index into the diagram's lines.
pub data Label { line: Int, role: Role = :middle, width: Length, height: Length }

pub data Diagram { boxes: List<Rect> = [], lines: List<Line>, labels: List<Label> }

// `gap` is the space between a label and its own line, `clearance` is how much farther off any
// other line has to be, and `padding` is the space between a label and a box or another label. The
// defaults suit pixels.
pub data Options { gap: Length = 3, clearance: Length = 4, padding: Length = 2 } where gap >= 1

// A label is less than this far from its own line. Beside a slanting line, rounding its position to
// whole units can add up to 1.42 to the gap.
internal fn Options.reach(self) -> Distance { @gap + 2 }

pub type Problem = too_few_points(Int) | no_such_line(Int)

Problem is Shown {
  fn text(self) -> Text {
    match self {
      :too_few_points(line) => "line {line} has fewer than two points"
      :no_such_line(label) => "label {label} names a line that isn't in the diagram"
    }
  }
}

pub fn Diagram.problem(self) -> Problem? {
  if @lines.find_where(line => line.points.size < 2) is some(line) { return :too_few_points(line) }
  :no_such_line(try @labels.find_where(label => not (0 <= label.line < @lines.size)))
}
