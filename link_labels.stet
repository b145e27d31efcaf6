// Places the labels of lines that have already been routed, so that each clearly belongs to its own
// line. Give `place` a Diagram, and draw each label as its Outcome says.

pub module

import ./src/arrange
import ./src/board { Board }
import ./src/diagram
import ./src/geometry
import ./src/keys
import ./src/scene { Scene }
import ./src/spots { Request }
import ./src/track { Shape }

pub type Coordinate = geometry.Coordinate
pub type Position = geometry.Position
pub type Length = geometry.Length
pub type Point = geometry.Point
pub type Rect = geometry.Rect
pub type Line = diagram.Line
pub type Role = diagram.Role
pub type Label = diagram.Label
pub type Diagram = diagram.Diagram
pub type KeyLength = diagram.KeyLength
pub type Options = diagram.Options
pub type Problem = diagram.Problem

// A small marker that stands in for a label. Its number leads the reader to the legend.
pub data Key { number: Int, rect: Rect }

// A label is unplaced if there's no room even for its key.
pub type Outcome = placed(Rect) | keyed(Key) | unplaced

// There's one outcome for each of the diagram's labels, in the same order. The two lists hold
// indexes of labels. Key 1 stands for `legend[0]`, key 2 for `legend[1]` and so on.
pub data Layout { outcomes: List<Outcome>, legend: List<Size>, unplaced: List<Size> }

// Finds a place for each label. The same input always gives the same layout.
pub fn place(drawing: Diagram, options: Options = Options {}) -> Layout fails Problem {
  if drawing.problem() is some(problem) { fail problem }

  var board = Board.new(Scene.new(drawing, options))
  requests = List.filled_by(drawing.labels.size, at => {
    Request {
      label: at,
      shape: Shape { width: drawing.labels[at].width, height: drawing.labels[at].height },
    }
  })

  arrange.arrange(edit board, requests)
  legend = keys.add_keys(edit board)
  layout_of(board, legend)
}

fn layout_of(board: Board, legend: [Size]) -> Layout {
  var outcomes = board.placements.map(placement => {
    if placement is some(found) { Outcome.placed(found.rect) } else { Outcome.unplaced }
  })

  for at, label in legend {
    :placed(rect) = outcomes[label] else panic("each label in the legend has one key on the board")
    outcomes[label] = :keyed(Key { number: at + 1, rect })
  }

  Layout { outcomes, legend, unplaced: board.missing_labels() }
}
