// Gives small numbered keys to the labels that found no room.
part proofs/keys

import ./board { Board }
import ./geometry { Shape }
import ./rules
import ./sharing
import ./turns

// Each round of taking off surplus keys may let in just one earlier key. After this many, it's
// quicker to start again and go in order.
const most_rounds = 16

// An Int holds every number with this many digits, and no list has enough labels to use them up.
const most_digits = 18

// How far the giving out of keys has got. The first `tried` labels have had their chance, and
// `keyed` has those that took it, in order.
data Progress { tried: Size, keyed: List<Size> }

// Puts keys on the board, and returns their sources in order of their numbers. The source of a key
// on a trunk is a stand-in.
//
// A key's width depends on its number, which depends on how many others find room. So keys 1 to 9
// are placed first, then the wider 10 to 99, and so on.
pub fn add_keys(edit board: Board) -> List<Size> {
  claim has_keys(board, result, old board)
  claim leaves_no_room(board, result.size + 1)
  claim turns.are_keyed_in_turn(result, board)

  var legend = List<Size>()
  for extra_digits in 0..most_digits {
    invariant has_keys(board, legend, old board) and legend.size == 10.power(extra_digits) - 1
    invariant turns.are_keyed_in_turn(legend, board)

    options = board.options()
    shape = Shape {
      width: options.key_size + extra_digits * options.digit_width,
      height: options.key_size,
    }

    spec before = board
    waiting = turns.waiting_labels(board)
    for at, label in waiting {
      invariant every done in waiting[..at] { board.shapes[done] == shape }

      board.resize(label, shape)
    }

    highest_number = 10.pow(extra_digits + 1) - 1
    keyed = place_keys(edit board, waiting, highest_number - legend.size)
    proof {
      earlier_keys_keep_their_turns(board, before, waiting, legend)
      new_keys_took_their_turns(board, before, waiting, keyed, shape)
    }

    legend.append(keyed)
    prove every number in 10.power(extra_digits)..=highest_number {
      rules.digit_count(number) == extra_digits + 1
    } by {
      digits_between(number, extra_digits)
    }

    if legend.size < highest_number { break }
  }

  legend
}

// Gives keys to the first of the labels that have room, up to a limit, and returns those in order.
fn place_keys(edit board: Board, labels: [Size], limit: Size) -> List<Size> {
  proved require is_queue(labels, board)

  claim any tried in 0..=labels.size { are_tried(labels, tried, result, board) }
  claim board.only_moved(labels, old board) and result.size <= limit
  claim every label in result { labels.has(label) }
  claim every label in labels {
    label < board.placements.size and result.has(label) == (board.placements[label] is not none)
  }

  claim result.size == limit
    or every label in labels { board.is_done_with(label) or board.is_spoken_for(label) }

  progress = compete(edit board, labels, limit)
  go_on_in_order(edit board, labels, limit, progress)
}

// Lets all of the labels compete, and takes off the keys that are over the limit. One of those may
// have kept an earlier label from its only spot, so the labels before them then try again.
fn compete(edit board: Board, labels: [Size], limit: Size) -> Progress {
  proved require is_queue(labels, board)

  claim board.only_moved(labels, old board) and result.keyed.size <= limit
  claim are_tried(labels, result.tried, result.keyed, board)

  var tried = labels.size, round = 0
  var keyed = share_keys(edit board, labels)
  while keyed.size > limit {
    invariant board.only_moved(labels, old board) and are_tried(labels, tried, keyed, board)

    round += 1
    if round > most_rounds {
      take_off(edit board, labels)
      return Progress { tried: 0, keyed: [] }
    }

    tried = labels.find(keyed[limit]) else panic("it's one of the labels")
    take_off(edit board, labels[tried..])
    keyed = share_keys(edit board, labels[..tried])
  }

  Progress { tried, keyed }
}

// Tries the next labels while there are numbers to spare, but no more at once than could all have
// one. Returns all that have keys.
fn go_on_in_order(
  edit board: Board,
  labels: [Size],
  limit: Size,
  take so_far: Progress,
) -> List<Size> {
  proved require is_queue(labels, board)
  proved require are_tried(labels, so_far.tried, so_far.keyed, board) and so_far.keyed.size <= limit

  claim board.only_moved(labels, old board) and result.size <= limit
  claim any tried in 0..=labels.size {
    are_tried(labels, tried, result, board) and (result.size == limit or tried == labels.size)
  }

  var tried = so_far.tried, keyed = take so_far.keyed
  while keyed.size < limit and tried < labels.size {
    invariant board.only_moved(labels, old board) and are_tried(labels, tried, keyed, board)
    invariant keyed.size <= limit

    next = labels[tried..min(labels.size, tried + limit - keyed.size)]
    spec before = board
    keyed.append(share_keys(edit board, next))
    proof {
      parts_are_apart(labels, tried)
      parts_are_apart(labels, tried + next.size)
      more_make_no_room(board, before, next)
    }

    tried += next.size
  }

  keyed
}

fn take_off(edit board: Board, labels: [Size]) {
  claim board.only_moved(labels, old board)
  claim every label in labels {
    label < board.placements.size and board.placements[label] is none
  }

  for label in labels { board.remove(label) }
}

// Puts as many of the labels on the board as it can, and returns those in order.
fn share_keys(edit board: Board, labels: [Size]) -> List<Size> {
  claim board.only_moved(labels, old board) and result.size <= labels.size
  claim are_tried(labels, labels.size, result, board)

  sharing.share_out(edit board, labels)
  labels.filter(label => board.placements[label] is not none)
}

// The labels that were on the board are as they were, and all that's new is the legend's keys.
pub spec fn has_keys(board: Board, legend: [Size], before: Board) -> Bool {
  identical(board.roster, before.roster)
    and (every label, placement in before.placements {
      if placement is not none {
        board.placements[label] == placement
      } else if board.placements[label] is not none {
        legend.has(label)
      }
    })
    and every at, label in legend {
      label < before.placements.size
        and before.is_missing(label)
        and board.placements[label] is some(key)
        and rules.fits_number(key.rect.width, key.rect.height, at + 1, board.options())
    }
}

// Whether no missing label has room for a key with some number.
pub spec fn leaves_no_room(board: Board, number: Int) -> Bool {
  every label in 0..board.roster.given_count() {
    every shape: Shape {
      if board.is_missing(label)
          and rules.fits_number(shape.width, shape.height, number, board.options()) {
        board.is_shut_out(label, shape)
      }
    }
  }
}
