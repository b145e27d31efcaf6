// Short ways to write a diagram in a test.
import ./diagram { Label, Line, Role }
import ./geometry { Coordinate, Corner, Length, Point, Position, Rect }

pub fn line(points: [(Coordinate, Coordinate)]) -> Line {
  Line { points: points.map(((x, y)) => Point { x, y }) }
}

pub fn rect(x: Position, y: Position, width: Length, height: Length) -> Rect {
  Rect { x, y, width, height }
}

pub fn label(line: Int, role: Role = :middle, width: Length = 40, height: Length = 10) -> Label {
  Label { line, role, width, height }
}

pub fn twin(line: Int, role: Role = :start, width: Length = 28, mark: Int = 1) -> Label {
  Label { line, role, width, height: 13, mark }
}

pub fn was_at(x: Position, y: Position, given: Label) -> Label {
  Label { ..given, former_place: Corner { x, y } }
}
