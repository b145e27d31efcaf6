// The rules for a label that stands for a set of twins, on their trunk.
import ./diagram { Diagram, Label }
import ./geometry { Rect }
import ./scene { Anchor, Obstacle, Scene }
import ./twins { TwinSet }

// A trunk isn't halved, so within the fork its label has a middle label's rules.
pub const on_trunk = Label { line: 0, role: :middle, width: 0, height: 0 }

// `fork` is a scene of its own, whose line 0 is the trunk and whose other lines are the branches.
// They take the place of `lines` in the whole scene, which the methods are given.
pub type Trunk {
  pub readonly set: TwinSet,
  pub readonly fork: Scene,
  lines: Set<Int>,
  twins: List<Label>,
}

pub fn Trunk.new(set: TwinSet, scene: Scene) -> Trunk {
  parts = Diagram { lines: [set.fork.trunk] + set.fork.branches, labels: [] }
  var twins = set.labels.map(twin => scene.diagram.labels[twin])
  lines = Set.of(twins.map(twin => twin.line))

  // The shortest line's wrong half is the likeliest to be in the way, so it's tested first.
  twins.sort_by(twin => scene.routes[twin.line].length)
  Trunk { set, fork: Scene.new(parts, scene.options), lines, twins }
}

// Returns something that keeps the label out of a rectangle, if anything does.
pub fn Trunk.obstacle(self, scene: Scene, rect: Rect) -> Obstacle? {
  scene.box_in_way(rect)
    else @fork.obstacle(on_trunk, rect)
    else @outsider_in_way(scene, rect)
    else @wrong_half_in_way(scene, rect)
}

pub fn Trunk.is_beside_line(self, rect: Rect, anchor: Anchor) -> Bool {
  @fork.is_beside_line(on_trunk, rect, anchor)
}

pub fn Trunk.has_other_line_near(self, scene: Scene, rect: Rect) -> Bool {
  @fork.has_other_line_near(on_trunk, rect)
    or scene.segment_near(rect, scene.options.wide_berth(), line => not @lines.has(line))
      is not none
}

fn Trunk.outsider_in_way(self, scene: Scene, rect: Rect) -> Obstacle? {
  distance = scene.options.reach() + scene.options.clearance
  :stroke(try scene.segment_near(rect, distance, line => not @lines.has(line)), distance)
}

fn Trunk.wrong_half_in_way(self, scene: Scene, rect: Rect) -> Obstacle? {
  for twin in @twins {
    if scene.wrong_half_in_way(twin, rect) is some(found) { return found }
  }

  none
}
