// Gives small numbered keys to the labels that found no room.
import ./arrange
import ./board { Board }
import ./spots { Request }
import ./track { Shape }

// Puts keys on the board, and returns the labels that they stand for, in order of their numbers.
//
// A key's width depends on its number, which depends on how many others find room. So keys 1 to 9
// are placed first, then the wider 10 to 99, and so on.
pub fn add_keys(edit board: Board) -> List<Size> {
  var legend = List<Size>(), waiting = board.missing_labels()
  for extra_digits in 0..18 {
    options = board.scene.options
    shape = Shape {
      width: options.key_size + extra_digits * options.digit_width,
      height: options.key_size,
    }

    arrange.arrange(edit board, waiting.map(label => Request { label, shape }))

    highest_number = 10.pow(extra_digits + 1) - 1
    for label in waiting {
      if board.placements[label] is none { continue }
      if legend.size < highest_number { legend.push(label) } else { board.remove(label) }
    }

    if legend.size < highest_number { break }
    waiting = board.missing_labels()
  }

  legend
}
