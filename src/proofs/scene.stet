part of scene

// Whether a stroke's line is near all that the stroke is.
spec fn Stroke.is_on_its_line(self, lines: [Line]) -> Bool {
  @line < lines.size and every rect: Rect {
    every distance: Int {
      if @leg.comes_within(rect, distance) { rules.comes_within(lines[@line], rect, distance) }
    }
  }
}

// Whether a search around a rectangle meets a stroke that's near it, whenever a line is.
spec fn lead_to_line(strokes: [Stroke], at: Size, line: Line) -> Bool {
  every rect: Rect {
    every distance: Distance {
      if rules.comes_within(line, rect, distance) {
        any stroke in strokes {
          stroke.line == at
            and stroke.leg.comes_within(rect, distance)
            and stroke.bounds().meets(rect.bounds(distance))
        }
      }
    }
  }
}

spec fn has_pieces(strokes: [Stroke], line: Size, leg: Segment, count: Distance) -> Bool {
  count > 0
    and strokes.has(Stroke { line, leg, piece: 0, count })
    and every piece in 0..count { strokes.has(Stroke { line, leg, piece, count }) }
}

proof fn pieces_follow_line(
  strokes: [Stroke],
  at: Size,
  legs: [Segment],
  lines: [Line],
  options: Options,
) {
  require at < lines.size, look_like(legs, lines[at])
  require every stroke in strokes { stroke.line == at and legs.has(stroke.leg) }
  require every leg in legs { has_pieces(strokes, at, leg, piece_count(leg, options)) }

  claim every stroke in strokes { stroke.is_on_its_line(lines) }
  claim lead_to_line(strokes, at, lines[at])

  prove every leg in legs {
    every rect: Rect {
      every distance: Distance {
        if leg.comes_within(rect, distance) {
          any stroke in strokes {
            stroke.leg == leg and stroke.bounds().meets(rect.bounds(distance))
          }
        }
      }
    }
  } by {
    near_segment_meets_piece(leg, piece_count(leg, options), rect, distance)
  }
}
