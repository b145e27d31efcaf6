// What the user provides.
import ./geometry { Corner, Distance, Length, Point, Rect, Shape }

// A line's start is its first point.
pub data Line { points: List<Point> }

// The part of its line that a label is meant for.
pub type Role = start | middle | end

// `line` is an index into the diagram's lines. Give the same `mark` to labels that read the same,
// and they're drawn once where their lines share a trunk. `former_place` is where the label was in
// the last layout, and it stays there if the rules still allow that.
pub data Label {
  line: Int,
  role: Role = :middle,
  width: Length,
  height: Length,
  mark: Int? = none,
  former_place: Corner? = none,
}

internal fn Label.shape(self) -> Shape { Shape { width: @width, height: @height } }

pub data Diagram { boxes: List<Rect> = [], lines: List<Line>, labels: List<Label> }

// The widest key has to fit in a Length.
pub type KeyLength = Int where 0 <= it <= 1_000_000

// The defaults suit pixels.
pub data Options {
  gap: Length = 3,             // The space between a label and its own line.
  clearance: Length = 4,       // Any other line is more than this much farther off.
  padding: Length = 2,         // The space between a label and a box or another label.
  key_size: KeyLength = 12,    // A key with one digit is a square this big.
  digit_width: KeyLength = 6,  // Each further digit makes it this much wider.
} where gap >= 1

// A label is less than this far from its own line. Beside a slanting line, rounding its position to
// whole units can add up to 1.42 to the gap.
internal fn Options.reach(self) -> Distance { @gap + 2 }

// A label has to be at least this far from every other line.
internal fn Options.berth(self) -> Distance { @reach() + @clearance }

// It prefers to be twice as far.
internal fn Options.wide_berth(self) -> Distance { 2 * @berth() }

pub type Problem = too_few_points(Int) | no_such_line(Int)

Problem is Shown {
  fn text(self) -> Text {
    match self {
      :too_few_points(line) => "line {line} has fewer than two points"
      :no_such_line(label) => "label {label} names a line that isn't in the diagram"
    }
  }
}

pub fn Diagram.problem(self) -> Problem? {
  if @lines.find_where(line => line.points.size < 2) is some(line) { return :too_few_points(line) }
  :no_such_line(try @labels.find_where(label => not (0 <= label.line < @lines.size)))
}
