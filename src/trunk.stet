// The rules for a label that stands for a set of twins, on their trunk.
import ./diagram { Diagram, Label }
import ./geometry { Rect }
import ./rules
import ./scene { Anchor, Obstacle, Scene }
import ./twins { TwinSet }

// A trunk's own scene has no labels, so it's asked about this one. Only its line and its role
// count. A trunk isn't halved, so that role is the middle.
pub const placeholder_label = Label { line: 0, role: :middle, width: 0, height: 0 }

// In `own_scene`, line 0 is the trunk and the other lines are the branches. They take the place of
// `lines` in the whole scene, which the methods are given.
pub type Trunk {
  pub readonly set: TwinSet,
  pub readonly own_scene: Scene,
  lines: Set<Int>,
  twins: List<Label>,
}
  claim @own_scene.diagram.lines == [@set.fork.trunk] + @set.fork.branches
    and @own_scene.diagram.boxes.is_empty()

pub fn Trunk.new(set: TwinSet, scene: Scene) -> Trunk {
  claim result.set == set and result.is_part_of(scene)

  parts = Diagram { lines: [set.fork.trunk] + set.fork.branches, labels: [] }
  var twins = set.labels.map(twin => scene.diagram.labels[twin])
  lines = Set.of(twins.map(twin => twin.line))

  // The shortest line's wrong half is the likeliest to be in the way, so it's tested first.
  twins.sort_by(twin => scene.routes[twin.line].length)
  Trunk { set, own_scene: Scene.new(parts, scene.options), lines, twins }
}

// Returns something that keeps the label out of a rectangle, if anything does.
pub fn Trunk.obstacle(self, scene: Scene, rect: Rect) -> Obstacle? {
  proved require @is_part_of(scene)

  claim if result is none and rules.comes_within(@set.fork.trunk, rect, scene.options.gap + 2) {
    @allows(scene, rect)
  }

  claim if result is some(found) { found.covers(rect) and @upholds(scene, found) }

  proof own_scene_allows_as_much(self, scene)
  scene.box_in_way(rect)
    else @own_scene.obstacle(placeholder_label, rect)
    else @outsider_in_way(scene, rect)
    else @wrong_half_in_way(scene, rect)
}

pub fn Trunk.is_beside_line(self, rect: Rect, anchor: Anchor?) -> Bool {
  @own_scene.is_beside_line(placeholder_label, rect, anchor)
}

pub fn Trunk.has_other_line_near(self, scene: Scene, rect: Rect) -> Bool {
  @own_scene.has_other_line_near(placeholder_label, rect)
    or scene.line_in_way(rect, line => @lines.has(line), 0, scene.options.wide_berth()) is not none
}

fn Trunk.outsider_in_way(self, scene: Scene, rect: Rect) -> Obstacle? {
  proved require @is_part_of(scene)

  claim if result is none {
    rules.avoids_outsiders(rect, @set, scene.diagram, scene.options)
  }

  claim if result is some(found) { found.covers(rect) and @upholds(scene, found) }

  scene.line_in_way(rect, line => @lines.has(line), 0, scene.options.berth())
}

fn Trunk.wrong_half_in_way(self, scene: Scene, rect: Rect) -> Obstacle? {
  proved require @is_part_of(scene)

  claim if result is none {
    rules.is_in_every_half(rect, @set, scene.diagram, scene.options)
  }

  claim if result is some(found) { found.covers(rect) and @upholds(scene, found) }

  for twin in @twins {
    if scene.wrong_half_in_way(twin, rect) is some(found) { return found }
  }

  none
}

// Whether this is the scene that the trunk was made for.
pub spec fn Trunk.is_part_of(self, scene: Scene) -> Bool {
  labels = scene.diagram.labels
  @own_scene.options == scene.options
    and (every twin in @set.labels { twin < labels.size and @twins.has(labels[twin]) })
    and (every label in @twins {
      any twin in @set.labels { labels[twin] == label }
    })
    and every line in 0..scene.diagram.lines.size {
      @lines.has(line) == rules.has_twin_on(line, @set, scene.diagram)
    }
}

spec fn Trunk.allows(self, scene: Scene, rect: Rect) -> Bool {
  rules.is_allowed_on_trunk(rect, @set, scene.diagram, scene.options)
}

// Whether the rules keep the label out of every place that an obstacle does.
spec fn Trunk.upholds(self, scene: Scene, obstacle: Obstacle) -> Bool {
  every rect: Rect { not (obstacle.covers(rect) and @allows(scene, rect)) }
}

proof fn own_scene_allows_as_much(trunk: Trunk, scene: Scene) {
  require trunk.is_part_of(scene)
  claim every rect: Rect {
    if trunk.allows(scene, rect) { trunk.own_scene.allows(placeholder_label, rect) }
  }
}
