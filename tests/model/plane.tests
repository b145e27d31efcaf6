// Plain floating-point geometry for the model. It calls none of the package's code.
import link_labels { Line, Rect }

pub data Dot { x: F64, y: F64 }
pub data Area { left: F64, top: F64, right: F64, bottom: F64 }

pub fn whole(x: F64) -> Int { x.to_int() else panic("it's finite") }

pub fn dots(line: Line) -> List<Dot> {
  line.points.map(point => Dot { x: F64(point.x), y: F64(point.y) })
}

pub fn apart(a: Dot, b: Dot) -> F64 { (a.x - b.x).hypot(a.y - b.y) }

pub fn mix(a: Dot, b: Dot, share: F64) -> Dot {
  Dot { x: a.x + (b.x - a.x) * share, y: a.y + (b.y - a.y) * share }
}

pub fn area_of(rect: Rect) -> Area {
  (left, top) = (F64(rect.x), F64(rect.y))
  Area { left, top, right: left + F64(rect.width), bottom: top + F64(rect.height) }
}

pub fn hull_of(path: [Dot]) -> Area {
  var hull = Area { left: path[0].x, top: path[0].y, right: path[0].x, bottom: path[0].y }
  for dot in path {
    hull = hull.joined(Area { left: dot.x, top: dot.y, right: dot.x, bottom: dot.y })
  }

  hull
}

pub fn Area.joined(self, other: Area) -> Area {
  Area {
    left: min(@left, other.left),
    top: min(@top, other.top),
    right: max(@right, other.right),
    bottom: max(@bottom, other.bottom),
  }
}

pub fn Area.grown(self, margin: F64) -> Area {
  Area {
    left: @left - margin,
    top: @top - margin,
    right: @right + margin,
    bottom: @bottom + margin,
  }
}

pub fn Area.moved(self, direction: Dot, times: F64) -> Area {
  (x, y) = (direction.x * times, direction.y * times)
  Area { left: @left + x, top: @top + y, right: @right + x, bottom: @bottom + y }
}

// The side that's toward something, if `outward` is level or upright and leads away from it.
pub fn Area.facing_side(self, outward: Dot) -> Area {
  Area {
    left: if outward.x < -0.5 { @right } else { @left },
    top: if outward.y < -0.5 { @bottom } else { @top },
    right: if outward.x > 0.5 { @left } else { @right },
    bottom: if outward.y > 0.5 { @top } else { @bottom },
  }
}

pub fn Area.corners(self) -> List<Dot> {
  [@left, @right].flat_map(x => [Dot { x, y: @top }, Dot { x, y: @bottom }])
}

pub fn Area.nearest_to(self, dot: Dot) -> Dot {
  Dot { x: dot.x.clamp(@left, @right), y: dot.y.clamp(@top, @bottom) }
}

pub fn distance(area: Area, path: [Dot]) -> F64 {
  (on_path, on_area) = nearest_dots(area, path)
  apart(on_path, on_area)
}

// The dot of a path and the dot of an area that are nearest to each other. On each segment, that's
// an end, or where it crosses an edge, or where it passes a corner.
pub fn nearest_dots(area: Area, path: [Dot]) -> (Dot, Dot) {
  var best = path[0], least = F64.infinity()
  for i in 1..path.size {
    (a, b) = (path[i - 1], path[i])
    (across, down) = (b.x - a.x, b.y - a.y)
    squared = across * across + down * down
    (left, right) = (area.left - a.x, area.right - a.x)
    (top, bottom) = (area.top - a.y, area.bottom - a.y)
    shares = [
      0.0,
      1.0,
      left / across,
      right / across,
      top / down,
      bottom / down,
      (left * across + top * down) / squared,
      (right * across + top * down) / squared,
      (left * across + bottom * down) / squared,
      (right * across + bottom * down) / squared,
    ]

    for share in shares {
      if not (0.0 <= share <= 1.0) { continue }
      dot = mix(a, b, share)
      away = apart(dot, area.nearest_to(dot))
      if away < least { (best, least) = (dot, away) }
    }
  }

  (best, area.nearest_to(best))
}
