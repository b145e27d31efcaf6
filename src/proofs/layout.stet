// Carries what's proved of a board over to the layout that's read from it.
part of link_labels

// Whether an outcome is what became of one of the board's labels.
spec fn shows(outcome: Outcome, label: Size, board: Board, legend: [Size]) -> Bool {
  label < board.placements.size
    and rect_of(outcome) == board.placements[label]?.rect
    and match outcome {
      :placed(_) | :unplaced => not legend.has(label)
      :keyed(key) => legend.get(key.number - 1) == label
      :shared(_) => false
    }
}

// Each source is shown once, by the first label that has it.
spec fn are_read_from(outcomes: [Outcome], board: Board, legend: [Size]) -> Bool {
  outcomes.size == board.roster.given_count() and every at, outcome in outcomes {
    source = board.source_of(at)
    if outcome is :shared(first) {
      first < at
        and board.source_of(first) == source
        and board.placements[source] is not none
        and shows(outcomes[first], source, board, legend)
    } else {
      shows(outcome, source, board, legend)
        and (outcome is :unplaced or every earlier in 0..at { board.source_of(earlier) != source })
    }
  }
}

spec fn are_first_users(firsts: [Size?], board: Board, count: Size) -> Bool {
  count <= board.roster.given_count()
    and firsts.size == board.placements.size
    and (every at in 0..count { firsts[board.source_of(at)] is some(first) and first <= at })
    and every source, user in firsts {
      if user is some(first) { first < count and board.source_of(first) == source }
    }
}

// Whether each stand-in that's on the board has a twin that isn't.
spec fn has_no_idle_stand_in(board: Board) -> Bool {
  every source, placement in board.placements {
    placement is none or any at in 0..board.roster.given_count() { board.source_of(at) == source }
  }
}

spec fn are_sets_of(sets: [TwinSet], board: Board) -> Bool {
  sets.size == board.roster.trunks.size
    and every at, set in sets { board.roster.trunks[at].set == set }
}

spec fn is_size_of(shape: geometry.Shape, label: Label) -> Bool {
  shape.width == label.width and shape.height == label.height
}

// What's known of the board once the labels have been placed.
spec fn is_ready_for_keys(board: Board) -> Bool {
  (every label, shape in board.shapes { is_size_of(shape, board.roster.label(label)) })
    and has_no_idle_stand_in(board)
    and every at in 0..board.roster.given_count() {
      if board.is_missing(at) { board.is_shut_out(at, board.shapes[at]) }
    }
}

// Whether the labels that weren't missing from an earlier board are drawn just as they were.
spec fn builds_on(board: Board, before: Board) -> Bool {
  identical(board.roster, before.roster) and every label, placement in before.placements {
    before.is_missing(label) or board.placements[label] == placement
  }
}

proof fn others_go_around(board: Board, stayers: Board, waiting: [Size]) {
  require every label, shape in stayers.shapes { is_size_of(shape, stayers.roster.label(label)) }
  require staying.holds_only_stayers(stayers, stayers.roster.given_count())
  require every label in waiting {
    label < stayers.placements.size and stayers.is_missing(label)
  }

  require every label in 0..stayers.roster.given_count() {
    if stayers.is_missing(label) { turns.has_with_stand_in(waiting, label, stayers) }
  }

  require turns.has_no_lone_stand_in(waiting, stayers), board.only_moved(waiting, stayers)
  require every label in waiting {
    if board.is_spoken_for(label) {
      board.placements[label] is none
    } else {
      board.is_done_with(label)
    }
  }

  claim builds_on(board, stayers) and is_ready_for_keys(board)
}

proof fn rules_carry_over(layout: Layout, board: Board, legend: [Size], sets: [TwinSet]) {
  spec (drawing, options) = (board.roster.scene.diagram, board.options())

  require are_read_from(layout.outcomes, board, legend), are_sets_of(sets, board)

  claim nothing_overlaps(layout, options.padding)
  claim follows_rules(layout, sets, drawing, options)
  claim shares_with_twins(layout, sets, drawing, options)

  prove every at in 0..drawing.labels.size {
    source = board.source_of(at)
    if source != at and board.placements[source] is some(placed) {
      sets.get(source - drawing.labels.size) is some(set)
        and set.has(at)
        and rules.is_allowed_on_trunk(placed.rect, set, drawing, options)
    }
  }
}

proof fn all_is_shown(layout: Layout, board: Board, legend: [Size]) {
  require are_read_from(layout.outcomes, board, legend), has_no_idle_stand_in(board)
  claim every source, placement in board.placements {
    placement is none or any outcome in layout.outcomes { shows(outcome, source, board, legend) }
  }
}

proof fn spots_carry_over(board: Board, sets: [TwinSet]) {
  spec roster = board.roster

  require are_sets_of(sets, board)

  claim every at in 0..roster.given_count() {
    every rect: Rect {
      if is_spot_for(rect, at, sets, roster.scene.diagram, board.options()) {
        roster.is_open_spot(at, rect)
          or (roster.stand_in(at) is some(stand_in) and roster.is_open_spot(stand_in, rect))
      }
    }
  }
}

proof fn stand_ins_are_used(board: Board, legend: [Size], without_keys: Board) {
  require is_ready_for_keys(without_keys), keys.has_keys(board, legend, without_keys)
  require every source in legend {
    any at in 0..board.roster.given_count() { board.source_of(at) == source }
  }

  claim has_no_idle_stand_in(board)
}

proof fn labels_carry_over(
  layout: Layout,
  board: Board,
  legend: [Size],
  without_keys: Board,
  sets: [TwinSet],
) {
  spec (drawing, options) = (board.roster.scene.diagram, board.options())

  require are_read_from(layout.outcomes, board, legend),
    are_sets_of(sets, board),
    has_no_idle_stand_in(board)
  require is_ready_for_keys(without_keys), keys.has_keys(board, legend, without_keys)

  claim every at, label in drawing.labels { has_its_size(layout.outcomes[at], label, options) }
  claim misses_no_spot(layout, sets, drawing, options)

  all_is_shown(layout, board, legend)
  spots_carry_over(board, sets)
  prove every at, label in drawing.labels {
    is_size_of(without_keys.shapes[at], label)
      and if board.roster.stand_in(at) is some(stand_in) {
        is_size_of(without_keys.shapes[stand_in], label)
      }
  }

  prove every placement in without_keys.placements {
    if placement is some(placed) { layout.outcomes.has(:placed(placed.rect)) }
  }

  prove every at in 0..drawing.labels.size {
    is_spelled_out(layout, at) or without_keys.is_missing(at)
  }
}

proof fn keys_carry_over(layout: Layout, board: Board, legend: [Size], sets: [TwinSet]) {
  require are_read_from(layout.outcomes, board, legend),
    are_sets_of(sets, board),
    has_no_idle_stand_in(board)
  require keys.leaves_no_room(board, layout.legend.size + 1)
  require turns.are_keyed_in_turn(legend, board)
  claim misses_no_key_spot(layout, sets, board.roster.scene.diagram, board.options())

  // Whatever is in the way on the board is in the layout, and the spots are the same in both.
  all_is_shown(layout, board, legend)
  spots_carry_over(board, sets)
  prove every later, found in layout.outcomes {
    every at in 0..later {
      if found is :keyed(key) and layout.outcomes[at] is :unplaced {
        board.is_shut_out(at, geometry.Shape { width: key.rect.width, height: key.rect.height })
      }
    }
  } by {
    prove legend.has(board.source_of(later))
  }
}

// Whether the layout has the text of each label that's on a board just where the board has it.
spec fn shows_all_of(layout: Layout, board: Board) -> Bool {
  every at in 0..board.roster.given_count() {
    (if board.placements[board.source_of(at)] is some(placed) {
      text_rect(layout, at) == placed.rect
    }) and if board.placements[at] is not none { layout.outcomes.get(at) is some(:placed(_)) }
  }
}

proof fn places_carry_over(layout: Layout, stayers: Board, sets: [TwinSet]) {
  spec (drawing, options) = (stayers.roster.scene.diagram, stayers.options())

  require shows_all_of(layout, stayers), are_sets_of(sets, stayers)
  require every at in 0..drawing.labels.size { staying.stays_if_it_can(stayers, at) }

  claim keeps_former_places(layout, sets, drawing, options)

  prove every at in 0..drawing.labels.size {
    if staying.kept_rect(stayers, at) is some(rect) { kept_rect(layout, at, drawing) == rect }
  }
}
