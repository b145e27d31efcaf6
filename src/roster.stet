// All the labels that can be put on a board, and the rules for each. The diagram's labels come
// first. After them each set of twins has one more, which stands for it on its trunk.
import ./diagram { Label, Role }
import ./geometry { Rect }
import ./route { Route }
import ./rules
import ./scene { Anchor, Obstacle, Scene }
import ./trunk { Trunk }
import ./twins

// For each twin, `stand_ins` has the label that stands for its set.
pub type Roster {
  pub readonly scene: Scene,
  pub readonly trunks: List<Trunk>,
  stand_ins: List<Size?>,
}
  claim @stand_ins.size == @scene.diagram.labels.size + @trunks.size
  claim every trunk in @trunks {
    trunk.is_part_of(@scene) and trunk.set.is_sound(@scene.diagram)
  }
  claim lead_to(@stand_ins, @trunks, @scene.diagram.labels.size)

pub fn Roster.new(take scene: Scene) -> Roster {
  claim identical(result.scene, scene)
  claim result.trunks.map(trunk => trunk.set) == twins.sets_of(scene.diagram)

  trunks = twins.sets_of(scene.diagram).map(set => Trunk.new(set, scene))
  count = scene.diagram.labels.size
  var stand_ins = List<Size?>.filled(count + trunks.size, none)
  for at, trunk in trunks {
    invariant lead_to(stand_ins, trunks[..at], count)

    spec before = stand_ins
    for done, twin in trunk.set.labels {
      invariant every label, stand_in in stand_ins {
        if trunk.set.labels[..done].has(label) {
          stand_in == count + at
        } else {
          stand_in == before[label]
        }
      }

      stand_ins[twin] = count + at
    }
  }

  Roster { scene, trunks, stand_ins }
}

pub fn Roster.count(self) -> Size { @stand_ins.size }

// How many of the labels are the diagram's.
pub fn Roster.given_count(self) -> Size { @scene.diagram.labels.size }

pub fn Roster.stand_in(self, twin: Size) -> Size? { try @stand_ins.get(twin) }

// The trunk that a label goes on, if it's a stand-in.
pub fn Roster.trunk(self, label: Size) -> read Trunk? { @trunks.get(label - @given_count()) }

// A stand-in has the size and the role of its twins.
pub fn Roster.label(self, label: Size) -> Label {
  @scene.diagram.labels[if @trunk(label) is some(trunk) { trunk.set.labels[0] } else { label }]
}

pub fn Roster.route(self, label: Size) -> read Route {
  if @trunk(label) is some(trunk) { return trunk.own_scene.routes[0] }
  @scene.routes[@scene.diagram.labels[label].line]
}

// The part of its route that a label has to be beside. A trunk isn't halved, so a stand-in may be
// beside any of it, as a middle label may.
pub fn Roster.part_of_route(self, label: Size) -> Role {
  if @trunk(label) is none { @label(label).role } else { :middle }
}

// Returns something in the scene that keeps a label out of a rectangle, if anything does.
pub fn Roster.obstacle(self, label: Size, rect: Rect) -> Obstacle? {
  claim if result is none and @is_near_line(label, rect) { @allows(label, rect) }
  claim if result is some(found) {
    found.covers(rect) and every other: Rect { not (found.covers(other) and @allows(label, other)) }
  }

  if @trunk(label) is some(trunk) { return trunk.obstacle(@scene, rect) }
  @scene.obstacle(@scene.diagram.labels[label], rect)
}

pub fn Roster.is_beside_line(self, label: Size, rect: Rect, anchor: Anchor?) -> Bool {
  claim if result { @is_near_line(label, rect) }
  claim if anchor is none and @allows(label, rect) { result }

  if @trunk(label) is some(trunk) { return trunk.is_beside_line(rect, anchor) }
  @scene.is_beside_line(@scene.diagram.labels[label], rect, anchor)
}

pub fn Roster.has_other_line_near(self, label: Size, rect: Rect) -> Bool {
  if @trunk(label) is some(trunk) { return trunk.has_other_line_near(@scene, rect) }
  @scene.has_other_line_near(@scene.diagram.labels[label], rect)
}

pub spec fn Roster.allows(self, label: Size, rect: Rect) -> Bool {
  if @scene.diagram.labels.get(label) is some(own) { return @scene.allows(own, rect) }
  @trunk(label) is some(trunk)
    and rules.is_allowed_on_trunk(rect, trunk.set, @scene.diagram, @scene.options)
}

pub spec fn Roster.is_open_spot(self, label: Size, rect: Rect) -> Bool {
  if @scene.diagram.labels.get(label) is some(own) {
    return rules.is_open_spot(rect, own, @scene.diagram, @scene.options)
  }

  @trunk(label) is some(trunk)
    and rules.is_open_on_trunk(rect, trunk.set, @scene.diagram, @scene.options)
}

pub spec fn Roster.is_near_line(self, label: Size, rect: Rect) -> Bool {
  reach = @scene.options.gap + 2
  if @scene.diagram.labels.get(label) is some(own) {
    return rules.comes_within(@scene.diagram.lines[own.line], rect, reach)
  }

  @trunk(label) is some(trunk) and rules.comes_within(trunk.set.fork.trunk, rect, reach)
}

// Whether just the twins have a stand-in, and it's their own set's. Those are numbered from
// `first`.
spec fn lead_to(stand_ins: [Size?], trunks: [Trunk], first: Int) -> Bool {
  (every at, trunk in trunks {
    every twin in trunk.set.labels {
      twin < stand_ins.size and stand_ins[twin] is some(found) and found == first + at
    }
  })
    and every label, stand_in in stand_ins {
      if stand_in is some(found) {
        first <= found < first + trunks.size and trunks[found - first].set.has(label)
      }
    }
}
