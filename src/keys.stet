// Gives small numbered keys to the labels that found no room.
import ./arrange
import ./board { Board }
import ./geometry { Shape }
import ./rules
import ./sharing

// Puts keys on the board, and returns the labels that they stand for, in order of their numbers. A
// key on a trunk is its stand-in's.
//
// A key's width depends on its number, which depends on how many others find room. So keys 1 to 9
// are placed first, then the wider 10 to 99, and so on.
pub fn add_keys(edit board: Board) -> List<Size> {
  claim has_keys(board, result, old board)
  claim every label in 0..board.roster.given_count() {
    if board.is_missing(label) {
      has_no_room_for_key(board, label, result.size + 1)
        and if board.roster.stand_in(label) is some(stand_in) {
          has_no_room_for_key(board, stand_in, result.size + 1)
        }
    }
  }

  var legend = List<Size>()
  for extra_digits in 0..18 {
    invariant has_keys(board, legend, old board) and legend.size == 10.power(extra_digits) - 1

    options = board.options()
    shape = Shape {
      width: options.key_size + extra_digits * options.digit_width,
      height: options.key_size,
    }

    waiting = sharing.waiting_labels(board)
    for at, label in waiting {
      invariant every done in waiting[..at] { board.shapes[done] == shape }

      board.resize(label, shape)
    }

    highest_number = 10.pow(extra_digits + 1) - 1
    legend.append(place_keys(edit board, waiting, highest_number - legend.size))
    if legend.size < highest_number { break }
  }

  legend
}

// Gives keys to the first of the labels that have room, up to a limit, and returns those in order.
fn place_keys(edit board: Board, labels: [Size], limit: Size) -> List<Size> {
  loop {
    sharing.share_out(edit board, labels)
    var keyed = labels.filter(label => board.placements[label] is not none)
    if keyed.size <= limit { return keyed }

    for label in keyed.split_off(limit) { board.remove(label) }

    // A key that came off may have been all that kept some twins from their trunk. Then they give
    // up their keys for one that's earlier in the order, so this ends.
    stand_ins = Set.of(keyed.filter_map(label => board.roster.stand_in(label)))
    if arrange.fill(edit board, labels.filter(label => stand_ins.has(label))) == 0 { return keyed }
  }
}

// The labels that were on the board are as they were, and all that's new is the legend's keys.
pub spec fn has_keys(board: Board, legend: [Size], before: Board) -> Bool {
  identical(board.roster, before.roster)
    and (every label, placement in before.placements {
      if placement is not none {
        board.placements[label] == placement
      } else if board.placements[label] is not none {
        legend.has(label)
      }
    })
    and every at, label in legend {
      label < before.placements.size
        and before.is_missing(label)
        and board.placements[label] is some(key)
        and rules.fits_number(key.rect.width, key.rect.height, at + 1, board.options())
    }
}

pub spec fn has_no_room_for_key(board: Board, label: Size, number: Int) -> Bool {
  board.has_no_room(label)
    and rules.fits_number(
      board.shapes[label].width,
      board.shapes[label].height,
      number,
      board.options(),
    )
}

proof fn digits_between(number: Int, extra_digits: Int) {
  require extra_digits >= 0
  decreases extra_digits
  claim if 10.power(extra_digits) <= number < 10.power(extra_digits + 1) {
    rules.digit_count(number) == extra_digits + 1
  }

  if extra_digits > 0 { digits_between(number / 10, extra_digits - 1) }
}
