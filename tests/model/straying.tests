// How far the model lets a label stray from the place that it's meant for, as README.md gives it.
// It calls none of the package's code.
import link_labels { Diagram, Layout, Options, Rect }
import ./judge { Spot }
import ./plane { Area, Dot, apart, area_of, distance }
import ./twins { Setting }

// A free spot that's so much nearer that a label or key that's drawn afresh should have taken it.
pub fn nearer_spot(diagram: Diagram, options: Options, layout: Layout, at: Size) -> Spot? {
  rect = try judge.rect_of(layout.outcomes[at])
  setting = if twins.on_trunk(diagram, at) is some(trunk)
      and distance(area_of(rect), trunk.own) < F64(options.gap + 2) - 1e-6 {
    trunk
  } else {
    twins.alone(diagram, at)
  }

  path = setting.own[..]
  role = diagram.labels[at].role
  allowed = F64(allowance(diagram, options, at, setting, rect))
  if role == :middle {
    limit = from_midpoint(area_of(rect), path, options.gap).least - allowed
    if limit <= 0.0 { return none }
    return judge.free_spot_where(
      diagram,
      options,
      layout,
      at,
      setting,
      rect.width,
      rect.height,
      area => { from_midpoint(area, path, options.gap).most < limit },
    )
  }

  // The model's trunks all lead away from the label's end.
  end = if role == :start or setting.labels.size > 1 { path[0] } else { path[path.size - 1] }
  limit = from_dot(area_of(rect), end) - allowed
  if limit <= 0.0 { return none }
  judge.free_spot_where(diagram, options, layout, at, setting, rect.width, rect.height, area => {
    from_dot(area, end) < limit
  })
}

fn allowance(diagram: Diagram, options: Options, at: Size, setting: Setting, rect: Rect) -> Int {
  (thickness, length) = (min(rect.width, rect.height), max(rect.width, rect.height))
  (label, path) = (diagram.labels[at], setting.own[..])
  keeps_flush = label.role != :middle
    and setting.labels.size == 1
    and diagram.labels.count(other => other.line == label.line) == 1
    and judge.bends(path).is_empty()
    and (path[0].x == path[path.size - 1].x or path[0].y == path[path.size - 1].y)

  for_sticking_out = if keeps_flush { (3 * length).ceil_div(4) } else { thickness }
  for_other_lines = if setting.others.is_empty() { 0 } else { 2 * thickness }
  for_sticking_out + for_other_lines + 2 * options.gap + 4
}

pub fn from_dot(area: Area, dot: Dot) -> F64 { apart(dot, area.nearest_to(dot)) }

data Range { least: F64, most: F64 }

// How far a label's center is from the midpoint, not counting how far it stands out from the line.
// Near a bend there's more than one way out, so the answer is a range.
fn from_midpoint(area: Area, path: [Dot], gap: Int) -> Range {
  midpoint = judge.first_half(path).last() else panic("a half has points")
  center = Dot { x: (area.left + area.right) / 2.0, y: (area.top + area.bottom) / 2.0 }
  corners = [path[0]] + judge.bends(path) + [path[path.size - 1]]
  legs = List.filled_by(corners.size - 1, at => corners[at..at + 2].map(dot => dot))
  [leg] = legs.filter(leg => distance(area, leg) < F64(gap + 2)) else {
    length = max(area.right - area.left, area.bottom - area.top)
    least = from_dot(area, midpoint) - F64(gap + 2) - length / 4.0
    return Range { least, most: apart(center, midpoint) }
  }

  (a, b) = (leg[0], leg[1])
  share = ((center.x - a.x) * (b.x - a.x) + (center.y - a.y) * (b.y - a.y)) / apart(a, b).powi(2)
  point = plane.hull_of([midpoint])
  exact = distance(point, [plane.mix(a, b, share), center])
  Range { least: exact, most: exact }
}
