// Where a shell's panels hang in space. Each panel is stiff, and threads pull its corners toward
// those that they're sewn to. Nothing here knows about spheres: the curl comes from missing angles.
import math { pi }
import vectors { vec3 }
import extra/space
import ./corners
import ./geometry { Pose, V3, apothem, forward, mean, origin, shortened, spun }
import ./leather { Shape }
import ./shell { Seam, Shell }

const steps_a_second = 300.0
const longest_settling = 1500
const momentum = 0.92
const thread_stiffness = 0.9
const top_speed = 0.012
const resting_speed = 0.00004

// A seam likes to bend a little away from the outside, and strongly dislikes bending toward it.
const resting_bend = 0.2
const fold_stiffness = 0.0006
const dent_stiffness = 0.02

// Leather stretches by this much to meet its neighbors. Any wider gap shows its threads.
const give = 0.16

data Motion { travel: V3 = origin, spin: V3 = origin }

pub type Drape {
  pub readonly poses: List<Pose>,
  motions: List<Motion>,
  // Where each edge starts, in its panel's own frame.
  flat_corners: List<V3>,
  resting_bends: List<F64>,
  steps_left: Int = longest_settling,
}

pub fn Drape.new(shell: Shell, take poses: List<Pose>) -> Drape {
  require poses.size == shell.panels.size

  Drape {
    poses,
    resting_bends: resting_bends_of(shell),
    motions: List.filled(shell.panels.size, Motion {}),
    flat_corners: shell.panels.flat_map(
      panel => List.filled_by(panel.shape.sides, i => geometry.flat_corner(panel.shape, i))
    ),
  }
}

// The seams round a corner that's missing nothing lie quite flat.
fn resting_bends_of(shell: Shell) -> List<F64> {
  flat =
    Set.of(corners.closed(shell).filter(corner => corner.missing == 0).map(corner => corner.id))
  shell.seams.map(seam => {
    edge = shell.edges[seam.first]
    if flat.has(edge.from) or flat.has(edge.to) { 0.0 } else { resting_bend }
  })
}

// Hangs any panels that `poses` doesn't cover yet.
pub fn grown(shell: Shell, take poses: List<Pose>) -> Drape {
  if poses.is_empty() { poses.push(space.Pose.identity()) }
  while poses.size < shell.panels.size { poses.push(next_pose(shell, poses)) }
  Drape(shell, poses)
}

// Where the first panel that has no pose goes, folded to meet its seams as well as it can.
pub fn next_pose(shell: Shell, poses: [Pose]) -> Pose {
  panel = shell.panels[poses.size]
  hinge = shell.mate_of(panel.first_edge)
  choices =
    List.filled_by(40, i => hinged(shell, poses, hinge, panel.shape, resting_bend + 0.05 * F64(i)))
  choices.min_by(pose => strain(shell, poses, pose).ordered_bits()) else panic("there are choices")
}

// Hangs a whole round ball at once, by wrapping its panels round a sphere of the same area.
pub fn wrapped(shell: Shell, settling: F64 = 0.6) -> Drape {
  radius = geometry.sphere_radius(shell.panels.map(panel => panel.shape))
  var poses: List<Pose> = [space.Pose.identity()]
  for panel in shell.panels[1..] {
    hinge = shell.mate_of(panel.first_edge)
    parent = shell.panel_at(hinge)
    bend = (apothem(panel.shape) / radius).atan() + (apothem(parent.shape) / radius).atan()
    poses.push(hinged(shell, poses, hinge, panel.shape, bend))
  }

  var drape = Drape(shell, poses)
  drape.settle(shell, settling)
  drape
}

// A ball that has been wrapped and has stopped moving, or none if it's still creeping after 20
// seconds.
pub fn at_rest(shell: Shell) -> Drape? {
  var drape = wrapped(shell)
  for _ in 0..4 {
    drape.steps_left = longest_settling + 1
    drape.settle(shell, F64(longest_settling) / steps_a_second)
    if drape.is_still() { return drape }
  }

  none
}

// The pose of a panel whose first edge lies along `hinge`, with that seam bent by `bend`.
pub fn hinged(shell: Shell, poses: [Pose], hinge: Size, shape: Shape, bend: F64) -> Pose {
  index = shell.edges[hinge].panel
  parent = shell.panels[index]
  to_hinge = space.Pose { turn: geometry.no_turn, at: vec3(0.0, -apothem(parent.shape), 0.0) }
  fold = spun(spun(geometry.no_turn, forward * pi), vec3(bend, 0.0, 0.0))
  from_hinge = space.Pose { turn: fold, at: fold.rotate(vec3(0.0, apothem(shape), 0.0)) }
  facing_edge(shell, poses[index], hinge).times(to_hinge).times(from_hinge)
}

// The same place for a panel, turned so that `edge` is where its first edge was.
fn facing_edge(shell: Shell, pose: Pose, edge: Size) -> Pose {
  panel = shell.panel_at(edge)
  angle = 2.0 * pi * F64(edge - panel.first_edge) / F64(panel.shape.sides)
  pose.times(space.Pose { turn: spun(geometry.no_turn, forward * angle), at: origin })
}

// How far the next panel would be from the earlier edges that it's sewn to.
fn strain(shell: Shell, poses: [Pose], pose: Pose) -> F64 {
  panel = shell.panels[poses.size]
  var total = 0.0
  for edge in panel.first_edge + 1..panel.first_edge + panel.shape.sides {
    mate = shell.edges[edge].mate else continue
    other = poses.get(shell.edges[mate].panel) else continue
    total += (middle(shell, pose, edge) - middle(shell, other, mate)).length()
  }

  total
}

fn middle(shell: Shell, pose: Pose, edge: Size) -> V3 {
  shape = shell.panel_at(edge).shape
  facing_edge(shell, pose, edge).transform_point(vec3(0.0, -apothem(shape), 0.0))
}

pub fn Drape.is_still(self) -> Bool { @steps_left <= 0 }

pub fn Drape.normal(self, panel: Size) -> V3 { @poses[panel].turn.rotate(forward) }

// Whether a closed shell's panels all face away from its middle, and go round that just once. One
// with deep hollows may hang as well as it can, and still not pass.
pub fn Drape.is_right_side_out(self, shell: Shell) -> Bool {
  center = mean(@poses.map(pose => pose.at))
  points = @points(shell)
  var covered = 0.0
  for i, edge in shell.edges {
    outward = @poses[edge.panel].at - center
    if @normal(edge.panel).dot(outward) <= 0.0 { return false }
    covered += geometry.solid_angle(outward, points[i] - center, points[edge.next] - center)
  }

  (covered / (4.0 * pi)).is_near(1.0, 0.05)
}

// The direction from which to see both an edge's panel and one that's sewn to it.
pub fn Drape.best_view_of(self, shell: Shell, edge: Size) -> V3 {
  @pose_from(shell, edge).turn.rotate(vec3(0.0, -0.4, 1.0))
}

// The pose that an edge's panel would have if that were its first edge.
pub fn Drape.pose_from(self, shell: Shell, edge: Size) -> Pose {
  facing_edge(shell, @poses[shell.edges[edge].panel], edge)
}

// Where each edge starts, as it's drawn.
pub fn Drape.points(self, shell: Shell) -> List<V3> {
  stiff = @stiff_points(shell)
  knots = knots_of(shell, stiff)
  List.filled_by(stiff.size, i => stiff[i] + shortened(knots[shell.edges[i].from] - stiff[i], give))
}

fn Drape.stiff_points(self, shell: Shell) -> List<V3> {
  List.filled_by(
    shell.edges.size,
    i => @poses[shell.edges[i].panel].transform_point(@flat_corners[i]),
  )
}

// For each corner, the middle of the panels' tips that are sewn together there.
fn knots_of(shell: Shell, points: [V3]) -> List<V3> {
  var knots = List.filled(points.size, origin), counts = List.filled(points.size, 0.0)
  for i, edge in shell.edges {
    counts[edge.from] += 1.0
    knots[edge.from] = knots[edge.from].mix(points[i], 1.0 / counts[edge.from])
  }

  knots
}

pub fn Drape.settle(edit self, shell: Shell, seconds: F64) {
  for _ in 0..(seconds * steps_a_second).round().to_int_clamped(1, longest_settling) {
    if @is_still() { return }
    points = @stiff_points(shell)
    @pull_threads(shell, points)
    for i, seam in shell.seams { @bend_seam(shell, points, seam, @resting_bends[i]) }
    speed = @move_panels()
    @steps_left = if speed < resting_speed { 0 } else { @steps_left - 1 }
  }
}

fn Drape.pull_threads(edit self, shell: Shell, points: [V3]) {
  knots = knots_of(shell, points)
  for i, edge in shell.edges {
    // Every panel weighs the same, so that the shell as a whole stays where it is.
    pull = (knots[edge.from] - points[i]) * (thread_stiffness / 6.0)
    edit motion = @motions[edge.panel]
    motion.travel += pull
    motion.spin += (points[i] - @poses[edge.panel].at).cross(pull) * 2.0
  }
}

fn Drape.bend_seam(edit self, shell: Shell, points: [V3], seam: Seam, rest: F64) {
  (first, second) = (shell.edges[seam.first], shell.edges[seam.second])
  axis = (points[first.next] - points[seam.first]).normalize_or_zero()
  excess = bend_between(@normal(first.panel), @normal(second.panel), axis) - rest
  torque = axis * (excess * if excess < 0.0 { dent_stiffness } else { fold_stiffness })
  @motions[first.panel].spin += torque
  @motions[second.panel].spin -= torque
}

// It's positive for a ridge, and negative for a dent.
fn bend_between(first: V3, second: V3, axis: V3) -> F64 {
  bend = first.cross(second).dot(axis).atan2(first.dot(second))

  // A ridge that's folded a little past flat is still a ridge.
  if bend < -0.75 * pi { bend + 2.0 * pi } else { bend }
}

// Returns the speed of the fastest panel.
fn Drape.move_panels(edit self) -> F64 {
  var fastest = 0.0
  for motion in @motions {
    fastest = max(fastest, motion.travel.length() + 0.5 * motion.spin.length())
  }

  brake = if fastest > top_speed { top_speed / fastest } else { 1.0 }
  for i in 0..@poses.size {
    (travel, spin) = (@motions[i].travel * brake, @motions[i].spin * brake)
    @poses[i] = space.Pose { turn: spun(@poses[i].turn, spin), at: @poses[i].at + travel }
    @motions[i] = Motion { travel: travel * momentum, spin: spin * momentum }
  }

  fastest
}
