// Points, turns and regular polygons. The unit of length is one panel edge.
import math { pi, tau }
import vectors { vec3 }
import extra/space
import ./leather { Shape }

pub type V2 = vectors.Vec2<F64>
pub type V3 = vectors.Vec3<F64>
pub type Turn = space.Quat<F64>
pub type Pose = space.Pose<F64>

pub const origin: V3 = vec3(0.0, 0.0, 0.0)
pub const forward: V3 = vec3(0.0, 0.0, 1.0)
pub const no_turn: Turn = space.Quat.identity()

// A panel lies flat round the origin with its outside facing forward, and its first edge below.
pub fn flat_corner(shape: Shape, index: Size) -> V3 {
  half_step = pi / F64(shape.sides)
  angle = tau * F64(index) / F64(shape.sides) - half_step
  vec3(angle.sin(), -angle.cos(), 0.0) * (0.5 / half_step.sin())
}

// The distance from a panel's center to the middle of an edge.
pub fn apothem(shape: Shape) -> F64 { 0.5 / (pi / F64(shape.sides)).tan() }

// The radius of a sphere that has as much leather as these panels.
pub fn sphere_radius(shapes: [Shape]) -> F64 {
  (shapes.sum(shape => F64(shape.sides) * apothem(shape) / 2.0) / (4.0 * pi)).sqrt()
}

pub fn mean(points: [V3]) -> V3 {
  var sum = origin
  for point in points { sum += point }
  sum / F64(max(points.size, 1))
}

// The distance to the farthest of the points.
pub fn reach(points: [V3], from: V3) -> F64 {
  var farthest = 0.0
  for point in points { farthest = max(farthest, (point - from).length()) }
  farthest
}

pub fn shortened(vector: V3, limit: F64) -> V3 {
  length = vector.length()
  if length > limit { vector * (limit / length) } else { vector }
}

// Turns further, about the axis of `spin` and by its length in radians.
pub fn spun(turn: Turn, spin: V3) -> Turn {
  space.Quat.from_rotation_vector(spin).times(turn).normalize() else turn
}

// Moves the poses as one, so that they have the others' middle, and the first faces as theirs does.
pub fn moved_onto(poses: [Pose], others: [Pose]) -> List<Pose> {
  turn = others[0].turn.times(poses[0].turn.inverse())
  at = mean(others.map(pose => pose.at)) - turn.rotate(mean(poses.map(pose => pose.at)))
  poses.map(pose => space.Pose { turn, at }.times(pose))
}

// How much of the view from the origin a triangle fills, out of 4π. It's negative if the side on
// which the corners run counterclockwise is toward the origin.
pub fn solid_angle(first: V3, second: V3, third: V3) -> F64 {
  (a, b, c) = (first.normalize_or_zero(), second.normalize_or_zero(), third.normalize_or_zero())
  2.0 * a.dot(b.cross(c)).atan2(1.0 + a.dot(b) + b.dot(c) + c.dot(a))
}

// Whether the two are too close to tell apart on a screen.
pub fn are_close(a: Pose, b: Pose) -> Bool {
  (a.at - b.at).length() + a.turn.inverse().times(b.turn).to_rotation_vector().length() < 0.003
}

pub fn between(from: Pose, to: Pose, fraction: F64) -> Pose {
  space.Pose { turn: from.turn.slerp(to.turn, fraction), at: from.at.mix(to.at, fraction) }
}
