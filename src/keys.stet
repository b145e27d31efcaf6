// Gives small numbered keys to the labels that found no room.
import ./arrange
import ./board { Board }
import ./geometry { Shape }
import ./rules

// Puts keys on the board, and returns the labels that they stand for, in order of their numbers.
//
// A key's width depends on its number, which depends on how many others find room. So keys 1 to 9
// are placed first, then the wider 10 to 99, and so on.
pub fn add_keys(edit board: Board) -> List<Size> {
  claim has_keys(board, result, old board, [])
  claim every label, placement in board.placements {
    if placement is none {
      board.has_no_room(label)
        and rules.fits_number(
          board.shapes[label].width,
          board.shapes[label].height,
          result.size + 1,
          board.options(),
        )
    }
  }

  var legend = List<Size>(), waiting = board.missing_labels()
  for extra_digits in 0..18 {
    invariant has_keys(board, legend, old board, []) and legend.size == 10.power(extra_digits) - 1
    invariant every label, placement in board.placements {
      waiting.count_of(label) == Int(placement is none)
    }

    options = board.options()
    shape = Shape {
      width: options.key_size + extra_digits * options.digit_width,
      height: options.key_size,
    }

    for at, label in waiting {
      invariant every done in waiting[..at] { board.shapes[done] == shape }

      board.resize(label, shape)
    }

    arrange.arrange(edit board, waiting)

    spec arranged = board
    highest_number = 10.pow(extra_digits + 1) - 1
    for at, label in waiting {
      invariant 10.power(extra_digits) - 1 <= legend.size <= highest_number
      invariant every other in waiting { board.shapes[other] == shape }
      invariant has_keys(board, legend, old board, waiting[at..])
      invariant legend.size == highest_number or identical(board, arranged)

      if board.placements[label] is none { continue }
      prove waiting.count_of(label)
        == waiting[..at].count_of(label) + 1 + waiting[at + 1..].count_of(label)
      proof digits_between(legend.size + 1, extra_digits)
      if legend.size < highest_number { legend.push(label) } else { board.remove(label) }
    }

    proof digits_between(legend.size + 1, extra_digits)
    if legend.size < highest_number { break }
    waiting = board.missing_labels()
  }

  legend
}

// The labels that were on the board are as they were, and all that's new is the legend's keys and
// some that may yet be taken off.
pub spec fn has_keys(board: Board, legend: [Size], before: Board, undecided: [Size]) -> Bool {
  identical(board.roster, before.roster)
    and (every label, placement in before.placements {
      if placement is not none {
        board.placements[label] == placement and not undecided.has(label)
      } else if board.placements[label] is not none {
        legend.has(label) or undecided.has(label)
      }
    })
    and every at, label in legend {
      label < before.placements.size
        and before.placements[label] is none
        and not undecided.has(label)
        and board.placements[label] is some(key)
        and rules.fits_number(key.rect.width, key.rect.height, at + 1, board.options())
    }
}

proof fn digits_between(number: Int, extra_digits: Int) {
  require extra_digits >= 0
  decreases extra_digits
  claim if 10.power(extra_digits) <= number < 10.power(extra_digits + 1) {
    rules.digit_count(number) == extra_digits + 1
  }

  if extra_digits > 0 { digits_between(number / 10, extra_digits - 1) }
}
