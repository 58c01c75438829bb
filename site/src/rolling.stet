// Rolls a ball down the street as a rigid body, on its own pumped shape. No wobble is added: a lump
// lifts the ball, and each landing costs it some speed.
//
// The unit of length is the ball's radius. The street runs along x, and y is up.
import math { pi }
import vectors { vec3 }
import extra/space
import ./geometry { Pose, Turn, V3, origin, shortened, spun }

pub const pace = 3.0
pub const paces_to_goal = 15
pub const goal_line: F64 = F64(paces_to_goal) * pace
pub const goal_half_width = 3.2
pub const street_half_width = 6.0

const up: V3 = vec3(0.0, 1.0, 0.0)
const kick_speed = 15.0
const gravity = 45.0

// A hollow ball's moment of inertia, for a mass and a radius of 1.
const ball_inertia = 2.0 / 3.0
const firmness = 3000.0
const damping = 22.0
const grip = 0.8
const rolling_resistance = 3.6

// The leather flattens by about this much where it touches the ground.
const softness = 0.01

// A ball is put down with its middle no higher than this, if it can be.
const highest_start = 2.0

const poses_a_second = 60
const steps_a_pose = 6
const step_seconds = 1.0 / F64(poses_a_second * steps_a_pose)
const most_poses = 20 * poses_a_second

// Where the ball is at each moment, from the kick until it's at rest.
pub type Roll { pub readonly poses: List<Pose> }

pub type Ending = goal | wide | short

// It's as hard to turn as a hollow ball whose radius is `bulk`.
type Body { bulk: F64, pose: Pose, speed: V3, spin: V3 }

pub fn kick(nodes: [V3], any_way_up: Turn) -> Roll {
  turn = put_down(nodes, any_way_up)

  // A rod turns like a ball whose radius is its reach over √2. If a long ball turned more easily
  // than that, each landing on its tip would throw it higher.
  bulk = max(geometry.reach(nodes, origin) / 2.0.sqrt(), 1.0)
  var body = Body {
    bulk,
    pose: space.Pose { turn, at: up * height(nodes, turn) },
    speed: vec3(kick_speed, 0.0, 0.0),
    spin: vec3(0.0, 0.0, -kick_speed / bulk),
  }

  var poses: List<Pose> = [body.pose], calm_poses = 0
  while calm_poses < poses_a_second / 4 and poses.size < most_poses {
    for _ in 0..steps_a_pose { body.step(nodes) }
    poses.push(body.pose)
    calm_poses = if body.speed.length() < 0.15 { calm_poses + 1 } else { 0 }
  }

  Roll { poses }
}

// A long ball is laid on its side. On its end it would be out of the picture, and might stay so.
fn put_down(nodes: [V3], turn: Turn) -> Turn {
  if height(nodes, turn) <= highest_start { return turn }
  tipped = List.filled_by(32, i => spun(turn, vec3(0.0, 0.0, pi * F64(i) / 32.0)))
  tipped.min_by(it => height(nodes, it).ordered_bits()) else turn
}

fn height(nodes: [V3], turn: Turn) -> F64 { -lowest_point(nodes, turn).y }

fn Body.step(edit self, nodes: [V3]) {
  @speed -= up * (gravity * step_seconds)
  contact = lowest_point(nodes, @pose.turn)
  depth = -(@pose.at.y + contact.y)
  if depth > 0.0 { @meet_ground(contact, depth) }

  is_hitting_curb = @pose.at.z.abs() > street_half_width - 1.0 and @pose.at.z * @speed.z > 0.0
  if is_hitting_curb { @speed.z *= -0.5 }

  @pose = space.Pose {
    turn: spun(@pose.turn, @spin * step_seconds),
    at: @pose.at + @speed * step_seconds,
  }
}

fn Body.meet_ground(edit self, contact: V3, depth: F64) {
  inertia = ball_inertia * @bulk * @bulk
  slip = @speed + @spin.cross(contact)
  lift = max(firmness * depth - damping * slip.y, 0.0) * step_seconds
  to_stop_slipping = vec3(-slip.x, 0.0, -slip.z) / (1.0 + contact.length_squared() / inertia)
  impulse = up * lift + shortened(to_stop_slipping, grip * lift)
  @speed += impulse
  @spin += contact.cross(impulse) / inertia

  // A flat ball on its rim has its middle high, and would otherwise roll farther than a sphere.
  lever = max(-contact.y, @bulk)
  @spin -= shortened(@spin, rolling_resistance * lever / (@bulk * @bulk) * lift / gravity)
}

// Where the ball would touch the ground, from its middle. This blends the lowest few nodes, since
// rolling from one node to the next would make even a sphere clatter.
fn lowest_point(nodes: [V3], turn: Turn) -> V3 {
  down = turn.inverse().rotate(up * -1.0)
  var deepest = 0.0
  for node in nodes { deepest = max(deepest, node.dot(down)) }

  var sum = origin, total = 0.0
  for node in nodes {
    clearance = (deepest - node.dot(down)) / softness
    if clearance > 10.0 { continue }
    weight = (-clearance).exp()
    sum += node * weight
    total += weight
  }

  turn.rotate(sum / total)
}

pub fn Roll.seconds(self) -> F64 { F64(@poses.size - 1) / F64(poses_a_second) }

// The poses up to that time.
pub fn Roll.up_to(self, seconds: F64) -> [Pose] {
  @poses[..(seconds * F64(poses_a_second)).to_int_clamped(0, @poses.size - 1) + 1]
}

pub fn Roll.pose_at(self, seconds: F64) -> Pose {
  passed = @up_to(seconds).size
  fraction = (seconds * F64(poses_a_second) - F64(passed - 1)).clamp(0.0, 1.0)
  geometry.between(@poses[passed - 1], @poses[min(passed, @poses.size - 1)], fraction)
}

pub fn Roll.paces_at(self, seconds: F64) -> F64 { @pose_at(seconds).at.x / pace }

// How far the ball's middle has risen and fallen so far, as a percentage of its radius.
pub fn Roll.wobble_at(self, seconds: F64) -> Int {
  var lowest = F64.infinity(), highest = 0.0
  for pose in @up_to(seconds) {
    lowest = min(lowest, pose.at.y)
    highest = max(highest, pose.at.y)
  }

  (100.0 * (highest - lowest)).round().to_int_clamped()
}

pub fn Roll.ending(self) -> Ending {
  crossing = @poses.first_where(pose => pose.at.x >= goal_line) else return :short
  if crossing.at.z.abs() <= goal_half_width { :goal } else { :wide }
}

pub fn Roll.has_scored_at(self, seconds: F64) -> Bool {
  @ending() == :goal and @up_to(seconds).any(pose => pose.at.x >= goal_line)
}
