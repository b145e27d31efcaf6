// Places the labels of lines that have already been routed, so that each clearly belongs to its own
// line. Give `place` a Diagram, and draw each label as its Outcome says.

pub module

import ./src/arrange
import ./src/board { Board }
import ./src/diagram
import ./src/geometry
import ./src/spots { Request }
import ./src/track { Shape }

pub type Coordinate = geometry.Coordinate
pub type Position = geometry.Position
pub type Length = geometry.Length
pub type Point = geometry.Point
pub type Rect = geometry.Rect
pub type Line = diagram.Line
pub type Role = diagram.Role
pub type Label = diagram.Label
pub type Diagram = diagram.Diagram
pub type Options = diagram.Options
pub type Problem = diagram.Problem

pub type Outcome = placed(Rect) | unplaced

// There's one outcome for each of the diagram's labels, in the same order.
pub data Layout { outcomes: List<Outcome> }

// Finds a place for each label. The same input always gives the same layout.
pub fn place(drawing: Diagram, options: Options = Options {}) -> Layout fails Problem {
  if drawing.problem() is some(problem) { fail problem }

  var board = Board.new(drawing, options)
  requests = List.filled_by(drawing.labels.size, at => {
    Request {
      label: at,
      shape: Shape { width: drawing.labels[at].width, height: drawing.labels[at].height },
    }
  })

  arrange.fill(edit board, requests)
  Layout {
    outcomes: board.placements.map(placement => {
      if placement is some(found) { Outcome.placed(found.rect) } else { Outcome.unplaced }
    }),
  }
}
