// Sorts spots into groups, so that choosing at most one from each group avoids every conflict.
import ./geometry { Bounds, Length, Rect }
import ./index { Index }

// `core` is what all the members share, and `hull` covers them all.
data Group { core: Bounds, hull: Bounds }

// Returns each rectangle's group, which is named by its first member. Any two in a group conflict,
// and no two in different groups do. A rectangle that would spoil that is left out, so the ones
// that matter most should come first.
pub fn group_conflicts(rects: [Rect], padding: Length) -> List<Size?> {
  footprints = rects.map(rect => footprint(rect, padding))
  var groups = footprints.map(area => Group { core: area, hull: area })
  var hulls = Index.expecting(footprints)
  var group_of = List<Size?>()
  for at, area in footprints {
    group = hulls.find(area, _ => true) else at
    fits = group == at
      or (groups[group].core.meets(area) and hulls.find(area, other => other != group) is none)
    group_of.push(if fits { group } else { none })
    if fits {
      groups[group] = Group {
        core: groups[group].core.shared_with(area),
        hull: groups[group].hull.joined(area),
      }

      hulls.put(group, groups[group].hull)
    }
  }

  group_of
}

// Two footprints meet exactly when their rectangles crowd each other.
fn footprint(rect: Rect, padding: Length) -> Bounds {
  Bounds {
    left: rect.x,
    top: rect.y,
    right: rect.right() + padding - 1,
    bottom: rect.bottom() + padding - 1,
  }
}
