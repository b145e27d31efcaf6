// Builds and edits diagrams for the tests in tests/.
import link_labels { Diagram, Label, Rect }
import ../model/plane { Area, whole }

// Four boxes that leave as little as they can around an area.
pub fn walls_around(room: Area, padding: Int) -> List<Rect> {
  inner = room.grown(F64(padding) - 1e-9)
  [
    Rect { x: whole(inner.left.floor()) - 1000, y: -1000, width: 1000, height: 3000 },
    Rect { x: whole(inner.right.ceil()), y: -1000, width: 1000, height: 3000 },
    Rect { x: -1000, y: whole(inner.top.floor()) - 1000, width: 3000, height: 1000 },
    Rect { x: -1000, y: whole(inner.bottom.ceil()), width: 3000, height: 1000 },
  ]
}

pub fn without_marks(diagram: Diagram) -> Diagram {
  Diagram { ..diagram, labels: diagram.labels.map(label => Label { ..label, mark: none }) }
}
