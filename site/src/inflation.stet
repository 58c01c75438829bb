// Pumps up a ball. Air pushes out on every facet, until the leather's fibers hold it back.
import math { pi }
import ./census { Ball }
import ./drape { Drape }
import ./geometry { Pose, V3, origin }
import ./mesh { Facet, Mesh, Patch }
import ./shell { Panel }

const steps = 260
const rough_steps = 80
const momentum = 0.9
const stiffness = 0.3
const seconds_to_draw_tight = 2.0

// Leather that's squeezed can wrinkle, so it pushes back less.
const stiffness_when_slack = 0.2

// The pressure is whatever would stretch a sphere of the same area by this much.
const stretch = 0.04

// Both lists of nodes are centered on the ball's middle. They're scaled so that every pumped ball
// holds as much air as a sphere whose radius is 1, and `edge_length` is in those units.
pub type Inflated {
  pub readonly panels: List<Panel>,
  // How the panels hung before the air went in.
  pub readonly poses: List<Pose>,
  pub readonly patches: List<Patch>,
  slack_nodes: List<V3>,
  pub readonly nodes: List<V3>,
  pub readonly edge_length: F64,
}

// Leather passes through itself, so a shell can close inside out or in a knot that air won't undo.
// It's therefore also pumped as if hung afresh, and that's kept if it clearly holds more air.
pub fn inflate(ball: Ball, take hung: Drape) -> Inflated {
  as_sewn = pumped_from(ball, hung)
  afresh = pumped_from(ball, drape.wrapped(ball.shell))
  if afresh.holds_more_than(as_sewn) { afresh } else { as_sewn }
}

// A ball that won't soon be right side out by itself is hung afresh, if the pump would do that, or
// if that mends it and costs it no air.
pub fn shaken_out(ball: Ball, take hung: Drape) -> Drape {
  var soon = copy hung
  soon.settle(ball.shell, seconds_to_draw_tight)
  if soon.is_right_side_out(ball.shell) { return hung }

  as_sewn = pumped_from(ball, hung)
  afresh = pumped_from(ball, drape.wrapped(ball.shell))
  rehung = Drape(ball.shell, geometry.moved_onto(afresh.poses, soon.poses))
  is_mended = rehung.is_right_side_out(ball.shell) and not as_sewn.holds_more_than(afresh)
  if is_mended or afresh.holds_more_than(as_sewn) { rehung } else { hung }
}

fn Inflated.holds_more_than(self, other: Inflated) -> Bool {
  @radius_in_edges() > 1.01 * other.radius_in_edges()
}

// The radius of a sphere that holds as much air. It's negative for a ball that's inside out.
fn Inflated.radius_in_edges(self) -> F64 { 1.0 / @edge_length }

pub fn pumped_from(ball: Ball, take hung: Drape) -> Inflated {
  // The last seams may not have drawn tight yet.
  hung.settle(ball.shell, seconds_to_draw_tight)
  cut = mesh.of(ball, hung.points(ball.shell))
  facets = cut.patches.flat_map(patch => patch.facets)
  nodes = blown_up(ball, cut, facets, steps)

  (volume, center) = volume_and_center(facets, nodes)
  scale = 1.0 / (volume * 0.75 / pi).cbrt()
  Inflated {
    panels: ball.shell.panels,
    poses: hung.poses,
    patches: cut.patches,
    slack_nodes: cut.nodes.map(node => (node - center) * scale),
    nodes: nodes.map(node => (node - center) * scale),
    edge_length: scale,
  }
}

// A guess at a ball's roundness from a very coarse mesh, in a fiftieth of the time. It's only good
// for choosing which balls to pump.
pub fn rough_roundness(ball: Ball) -> Int {
  cut = mesh.with_rings(ball, drape.wrapped(ball.shell, settling: 0.0).points(ball.shell), 1)
  facets = cut.patches.flat_map(patch => patch.facets)
  nodes = blown_up(ball, cut, facets, rough_steps)
  (_, center) = volume_and_center(facets, nodes)
  roundness(nodes.map(node => node - center))
}

fn blown_up(ball: Ball, cut: Mesh, facets: [Facet], step_count: Int) -> List<V3> {
  radius = geometry.sphere_radius(ball.shell.panels.map(panel => panel.shape))
  pressure = 2.0 * 3.0.sqrt() * stiffness * stretch / radius
  var nodes = cut.nodes, speeds = List.filled(cut.nodes.size, origin)
  for _ in 0..step_count {
    for facet in facets {
      push = facet.normal(nodes) * (pressure / 6.0)
      speeds[facet.a] += push
      speeds[facet.b] += push
      speeds[facet.c] += push
    }

    for fiber in cut.fibers {
      span = nodes[fiber.b] - nodes[fiber.a]
      strain = 1.0 - fiber.length / max(span.length(), 0.001)
      pull = span * (strain * if strain > 0.0 { stiffness } else { stiffness_when_slack })
      speeds[fiber.a] += pull
      speeds[fiber.b] -= pull
    }

    for i in 0..nodes.size {
      nodes[i] += speeds[i]
      speeds[i] *= momentum
    }
  }

  nodes
}

fn volume_and_center(facets: [Facet], nodes: [V3]) -> (F64, V3) {
  var volume = 0.0, moment = origin
  for facet in facets {
    part = facet.normal(nodes).dot(nodes[facet.a]) / 6.0
    volume += part
    moment += (nodes[facet.a] + nodes[facet.b] + nodes[facet.c]) * (part / 4.0)
  }

  (volume, moment / volume)
}

// The nodes when the ball has that fraction of its air.
pub fn Inflated.nodes_at(self, air: F64) -> List<V3> {
  List.filled_by(@nodes.size, i => @slack_nodes[i].mix(@nodes[i], air))
}

// The distance from the middle to the farthest lump.
pub fn Inflated.reach(self) -> F64 { geometry.reach(@nodes, origin) }

// The shortest distance from the middle to the leather, as a percentage of the longest.
pub fn roundness(nodes: [V3]) -> Int {
  var shortest = F64.infinity()
  for node in nodes { shortest = min(shortest, node.length()) }
  (100.0 * shortest / geometry.reach(nodes, origin)).round().to_int_clamped(0, 100)
}
