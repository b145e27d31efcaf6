// Reads and edits layouts for the tests in tests/.
import link_labels { Corner, Layout, Outcome }

// What's drawn for a label. For a shared one, that's its twin's label or key.
pub fn drawn_for(layout: Layout, at: Size) -> Outcome {
  if layout.outcomes[at] is :shared(first) { layout.outcomes[first] } else { layout.outcomes[at] }
}

// Where a label's text is drawn, by itself or by a twin.
pub fn corner_of(layout: Layout, at: Size) -> Corner? {
  :placed(rect) = drawn_for(layout, at) else return none
  Corner { x: rect.x, y: rect.y }
}

// Keys are placed last, so this is all that could have been in a label's way.
pub fn without_keys(take layout: Layout) -> Layout {
  for at in layout.legend { layout.outcomes[at] = :unplaced }
  layout
}
