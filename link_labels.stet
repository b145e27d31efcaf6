// Places the labels of lines that have already been routed, so that each clearly belongs to its own
// line. Give `place` a Diagram, and draw each label as its Outcome says.

pub module

part src/proofs/layout

import ./src/board { Board }
import ./src/diagram
import ./src/geometry
import ./src/keys
import ./src/rules
import ./src/scene { Scene }
import ./src/sharing
import ./src/staying
import ./src/turns
import ./src/twins { TwinSet }

pub type Coordinate = geometry.Coordinate
pub type Position = geometry.Position
pub type Length = geometry.Length
pub type Point = geometry.Point
pub type Corner = geometry.Corner
pub type Rect = geometry.Rect
pub type Line = diagram.Line
pub type Role = diagram.Role
pub type Label = diagram.Label
pub type Diagram = diagram.Diagram
pub type KeyLength = diagram.KeyLength
pub type Options = diagram.Options
pub type Problem = diagram.Problem

// A small marker that stands in for a label. Its number leads the reader to the legend.
pub data Key { number: Int, rect: Rect }

// A label is unplaced if there's no room even for its key. A shared one has nothing to draw, and
// gives the index of an earlier twin whose label or key stands for it too.
pub type Outcome = placed(Rect) | keyed(Key) | shared(Size) | unplaced

// There's one outcome for each of the diagram's labels, in the same order. The two lists hold
// indexes of labels. Key 1 stands for `legend[0]`, key 2 for `legend[1]` and so on.
pub data Layout { outcomes: List<Outcome>, legend: List<Size>, unplaced: List<Size> }

// Finds a place for each label. The same input always gives the same layout.
pub fn place(drawing: Diagram, options: Options = Options {}) -> Layout fails Problem {
  spec sets = twins.sets_of(drawing)

  claim fails
    == (drawing.lines.any(line => line.points.size < 2)
      or drawing.labels.any(label => label.line < 0 or label.line >= drawing.lines.size))
  claim if succeeds { accounts_for_each_label(result, drawing.labels.size) }
  claim if succeeds {
    every at, label in drawing.labels { has_its_size(result.outcomes[at], label, options) }
  }

  claim if succeeds { nothing_overlaps(result, options.padding) }
  claim if succeeds { follows_rules(result, sets, drawing, options) }
  claim if succeeds { shares_with_twins(result, sets, drawing, options) }
  claim if succeeds { misses_no_spot(result, sets, drawing, options) }
  claim if succeeds { misses_no_key_spot(result, sets, drawing, options) }
  claim if succeeds { keeps_former_places(result, sets, drawing, options) }

  if drawing.problem() is some(problem) { fail problem }

  var board = Board.new(Scene.new(drawing, options))
  staying.keep_places(edit board)
  spec stayers = board
  waiting = turns.waiting_labels(board)
  sharing.share_out(edit board, waiting)
  spec without_keys = board
  proof others_go_around(without_keys, stayers, waiting)
  legend = keys.add_keys(edit board)
  layout = layout_of(board, legend)
  proof {
    rules_carry_over(layout, board, legend, sets)
    stand_ins_are_used(board, legend, without_keys)
    labels_carry_over(layout, board, legend, without_keys, sets)
    keys_carry_over(layout, board, legend, sets)
    places_carry_over(layout, stayers, sets)
  }

  layout
}

fn layout_of(board: Board, legend: [Size]) -> Layout {
  claim accounts_for_each_label(result, board.roster.given_count())
  claim are_read_from(result.outcomes, board, legend) and result.legend.size == legend.size
  claim every at, source in legend { board.source_of(result.legend[at]) == source }

  drawn = outcomes_on(board, legend)
  firsts = first_users(board)
  outcomes = List.filled_by(board.roster.given_count(), label => {
    source = board.source_of(label)
    first = firsts[source] else panic("this label is one of its users")
    if first == label or drawn[source] is :unplaced { drawn[source] } else { Outcome.shared(first) }
  })

  Layout {
    outcomes,
    legend: legend.map(source => firsts[source] else panic("each key stands for some label")),
    unplaced: board.missing_labels(),
  }
}

// What became of each of the board's labels, including the stand-ins.
fn outcomes_on(board: Board, legend: [Size]) -> List<Outcome> {
  claim result.size == board.placements.size
  claim every label, outcome in result { shows(outcome, label, board, legend) }
  claim every at, label in legend {
    result.get(label) is some(:keyed(key)) and key.number == at + 1
  }

  var outcomes = board.placements.map(placement => {
    if placement is some(found) { Outcome.placed(found.rect) } else { Outcome.unplaced }
  })

  for at, label in legend {
    invariant every i, outcome in outcomes { shows(outcome, i, board, legend[..at]) }

    :placed(rect) = outcomes[label] else panic("each label in the legend has one key on the board")
    outcomes[label] = :keyed(Key { number: at + 1, rect })
  }

  outcomes
}

// For each of the board's labels, the first of the diagram's that has it as its source.
fn first_users(board: Board) -> List<Size?> {
  claim are_first_users(result, board, board.roster.given_count())

  var firsts = List<Size?>.filled(board.placements.size, none)
  for label in 0..board.roster.given_count() {
    invariant are_first_users(firsts, board, label)

    source = board.source_of(label)
    if firsts[source] is none { firsts[source] = label }
  }

  firsts
}

// The claims above are written in terms of these definitions and src/rules.stet.

spec fn rect_of(outcome: Outcome) -> Rect? {
  match outcome {
    :placed(rect) => rect
    :keyed(key) => key.rect
    :shared(_) | :unplaced => none
  }
}

spec fn has_its_size(outcome: Outcome, label: Label, options: Options) -> Bool {
  match outcome {
    :placed(rect) => rect.width == label.width and rect.height == label.height
    :keyed(key) => rules.fits_number(key.rect.width, key.rect.height, key.number, options)
    :shared(_) | :unplaced => true
  }
}

// Keys and the legend lead to each other, and the other list has each unplaced label once.
spec fn accounts_for_each_label(layout: Layout, count: Int) -> Bool {
  layout.outcomes.size == count
    and (every label, outcome in layout.outcomes {
      layout.unplaced.count_of(label) == Int(outcome is :unplaced)
        and if outcome is :keyed(key) { layout.legend.get(key.number - 1) == label }
    })
    and (every label in layout.unplaced { label < count })
    and every at, label in layout.legend {
      label < count and layout.outcomes[label] is :keyed(key) and key.number == at + 1
    }
}

spec fn nothing_overlaps(layout: Layout, padding: Int) -> Bool {
  every i, first in layout.outcomes {
    every j, second in layout.outcomes {
      if i != j and rect_of(first) is some(a) and rect_of(second) is some(b) {
        rules.are_apart(a, b, padding)
      }
    }
  }
}

// What's drawn belongs to its line, or to its trunk. It's in its half, and covers no box.
spec fn follows_rules(layout: Layout, sets: [TwinSet], drawing: Diagram, options: Options) -> Bool {
  every at, label in drawing.labels {
    if layout.outcomes.get(at) is some(outcome) and rect_of(outcome) is some(rect) {
      (rules.belongs_to_line(rect, label.line, drawing.lines, options)
          or is_on_trunk_of(rect, at, at, sets, drawing, options))
        and drawing.lines.get(label.line) is some(line)
        and rules.is_in_its_half(rect, label, line, options)
        and every box in drawing.boxes { rules.are_apart(rect, box, options.padding) }
    }
  }
}

// Whether two labels are in one set, and a rectangle follows the rules for its trunk.
spec fn is_on_trunk_of(
  rect: Rect,
  a: Int,
  b: Int,
  sets: [TwinSet],
  drawing: Diagram,
  options: Options,
) -> Bool {
  any set in sets {
    set.has(a) and set.has(b) and rules.is_allowed_on_trunk(rect, set, drawing, options)
  }
}

// A shared label leads to an earlier twin that's drawn on their trunk.
spec fn shares_with_twins(
  layout: Layout,
  sets: [TwinSet],
  drawing: Diagram,
  options: Options,
) -> Bool {
  every at, outcome in layout.outcomes {
    if outcome is :shared(first) {
      first < at
        and rect_of(layout.outcomes[first]) is some(rect)
        and is_on_trunk_of(rect, first, at, sets, drawing, options)
    }
  }
}

// Whether a label's text is in the diagram, by itself or by a twin.
spec fn is_spelled_out(layout: Layout, at: Int) -> Bool {
  layout.outcomes.get(at) is some(:placed(_))
    or (layout.outcomes.get(at) is some(:shared(first))
      and layout.outcomes.get(first) is some(:placed(_)))
}

// A twin has the spots on its trunk as well as its own.
spec fn is_spot_for(
  rect: Rect,
  at: Int,
  sets: [TwinSet],
  drawing: Diagram,
  options: Options,
) -> Bool {
  (drawing.labels.get(at) is some(label) and rules.is_open_spot(rect, label, drawing, options))
    or any set in sets {
      set.has(at) and rules.is_open_on_trunk(rect, set, drawing, options)
    }
}

// A label is keyed or reported, or shares a key, only if placed labels are in all of its spots. A
// key is no excuse.
spec fn misses_no_spot(
  layout: Layout,
  sets: [TwinSet],
  drawing: Diagram,
  options: Options,
) -> Bool {
  every at, label in drawing.labels {
    is_spelled_out(layout, at) or every rect: Rect {
      if rect.width == label.width
          and rect.height == label.height
          and is_spot_for(rect, at, sets, drawing, options) {
        any outcome in layout.outcomes {
          outcome is :placed(other) and not rules.are_apart(rect, other, options.padding)
        }
      }
    }
  }
}

// A label is reported only if labels and keys are in all of its spots for a key that it could have
// had.
spec fn misses_no_key_spot(
  layout: Layout,
  sets: [TwinSet],
  drawing: Diagram,
  options: Options,
) -> Bool {
  every at in 0..drawing.labels.size {
    layout.outcomes.get(at) is not some(:unplaced) or every rect: Rect {
      if could_be_key_for(rect, at, layout, options)
          and is_spot_for(rect, at, sets, drawing, options) {
        any outcome in layout.outcomes {
          rect_of(outcome) is some(other) and not rules.are_apart(rect, other, options.padding)
        }
      }
    }
  }
}

// Whether a rectangle is the size of the next unused key, or of any later label's key.
spec fn could_be_key_for(rect: Rect, at: Int, layout: Layout, options: Options) -> Bool {
  rules.fits_number(rect.width, rect.height, layout.legend.size + 1, options)
    or any later, outcome in layout.outcomes {
      later > at
        and outcome is :keyed(key)
        and rect.width == key.rect.width
        and rect.height == key.rect.height
    }
}

// Where a label's text is, by itself or by a twin.
spec fn text_rect(layout: Layout, at: Int) -> Rect? {
  drawn = if layout.outcomes.get(at) is some(:shared(first)) { Int(first) } else { at }
  if layout.outcomes.get(drawn) is some(:placed(rect)) { rect } else { none }
}

// A label's former place, if its text is still there.
spec fn kept_rect(layout: Layout, at: Int, drawing: Diagram) -> Rect? {
  label = drawing.labels.get(at) else return none
  if text_rect(layout, at) == rules.former_rect(label) { text_rect(layout, at) } else { none }
}

spec fn is_taken_before(
  layout: Layout,
  at: Int,
  rect: Rect,
  drawing: Diagram,
  padding: Int,
) -> Bool {
  any earlier in 0..at {
    kept_rect(layout, earlier, drawing) is some(other) and not rules.are_apart(rect, other, padding)
  }
}

// A label stays in a former place that the rules allow, unless an earlier label stays in its way,
// or an earlier twin stays on the same trunk.
spec fn keeps_former_places(
  layout: Layout,
  sets: [TwinSet],
  drawing: Diagram,
  options: Options,
) -> Bool {
  every at, label in drawing.labels {
    if rules.former_rect(label) is some(rect)
        and not is_taken_before(layout, at, rect, drawing, options.padding) {
      (if rules.is_allowed(rect, label, drawing, options) {
        layout.outcomes.get(at) is some(:placed(found)) and found == rect
      })
        and if is_on_trunk_of(rect, at, at, sets, drawing, options) {
          text_rect(layout, at) == rect or any earlier in 0..at {
            kept_rect(layout, earlier, drawing) is some(other)
              and is_on_trunk_of(other, earlier, at, sets, drawing, options)
          }
        }
    }
  }
}

// Whether a diagram is another one over again, with a layout's places as its former places. A
// shared label may have its twin's.
spec fn carries_on(again: Diagram, drawing: Diagram, layout: Layout) -> Bool {
  again.boxes == drawing.boxes
    and again.lines == drawing.lines
    and again.labels.size == drawing.labels.size
    and every at, label in again.labels {
      label == Label { ..drawing.labels[at], former_place: label.former_place }
        and (rules.former_rect(label) == text_rect(layout, at)
          or (label.former_place is none and layout.outcomes.get(at) is not some(:placed(_))))
    }
}

// When an unchanged diagram is laid out again, no label that was beside its own line moves. That's
// all of them but those on trunks.
pub proof fn no_label_jumps(drawing: Diagram, again: Diagram, options: Options, at: Size) {
  require at < drawing.labels.size
  claim if place(drawing, options) returns before
      and carries_on(again, drawing, before)
      and place(again, options) returns after
      and before.outcomes[at] is :placed(rect)
      and rules.belongs_to_line(rect, drawing.labels[at].line, drawing.lines, options) {
    after.outcomes[at] == :placed(rect)
  }

  // Its place is still allowed, and the other former places were apart from it in the first layout.
  prove every before: Layout {
    if before.outcomes.get(at) is some(:placed(rect))
        and carries_on(again, drawing, before)
        and has_its_size(before.outcomes[at], drawing.labels[at], options)
        and nothing_overlaps(before, options.padding)
        and follows_rules(before, twins.sets_of(drawing), drawing, options)
        and shares_with_twins(before, twins.sets_of(drawing), drawing, options)
        and rules.belongs_to_line(rect, drawing.labels[at].line, drawing.lines, options) {
      rules.former_rect(again.labels[at]) == rect
        and rules.is_allowed(rect, again.labels[at], again, options)
        and every earlier in 0..at {
          if rules.former_rect(again.labels[earlier]) is some(other) {
            rules.are_apart(rect, other, options.padding)
          }
        }
    }
  }
}

// A reader can't be misled, however the twins and trunks were found. Any line that's near something
// drawn has it right beside it, and in the proper half for a label of its own that reads the same.
pub proof fn what_is_drawn_is_true(drawing: Diagram, options: Options, at: Size, line: Size) {
  require at < drawing.labels.size, line < drawing.lines.size
  claim if place(drawing, options) returns layout and rect_of(layout.outcomes[at]) is some(rect) {
    rules.is_true_of(line, rect, drawing.labels[at], drawing, options)
  }

  prove every set: TwinSet {
    every rect: Rect {
      if set.is_sound(drawing)
          and set.has(at)
          and rules.is_allowed_on_trunk(rect, set, drawing, options) {
        rules.is_true_of(line, rect, drawing.labels[at], drawing, options)
      }
    }
  } by {
    rules.trunk_is_true_of(line, rect, at, set, drawing, options)
  }
}

// So `place` can't meet its claims by reporting everything: a label that has a level line to itself
// is always placed, whatever its size and the options.
pub proof fn a_lone_label_is_placed(drawing: Diagram, options: Options, from: Point, to: Point) {
  require drawing.boxes.is_empty(), drawing.lines.size == 1, drawing.lines[0].points == [from, to]
  require from.y == to.y, from.x != to.x
  require drawing.labels.size == 1, drawing.labels[0].line == 0, drawing.labels[0].role == :middle
  claim if place(drawing, options) returns layout { layout.outcomes[0] is :placed(_) }

  label = drawing.labels[0]
  rect = Rect {
    x: from.x - label.width / 2,
    y: from.y + options.gap,
    width: label.width,
    height: label.height,
  }

  rules.lone_line_has_spot(rect, drawing, options, from, to)
}
