// How things in space are seen on a canvas.
import vectors { vec3 }
import extra/space
import ./geometry { Turn, V2, V3, forward, spun }

// The eye's distance from the focus, as a multiple of `reach`.
const eye_distance = 5.0

const radians_a_pixel = 0.008

// Everything within `reach` of `focus` is in view, until the player zooms in.
pub data Camera {
  turn: Turn = geometry.no_turn,
  focus: V3 = geometry.origin,
  reach: F64 = 3.0,
  zoom: F64 = 1.0,
}

// The length in pixels of one edge at the focus.
pub fn Camera.scale(self, size: V2) -> F64 { @zoom * min(size.x, size.y) / (2.0 * @reach) }

pub fn Camera.eye(self) -> V3 {
  @focus + @turn.inverse().rotate(forward) * (eye_distance * @reach)
}

// Gives pixels across and down, and as z how much nearer the point is than the focus.
pub fn Camera.project(self, point: V3, size: V2) -> V3 {
  seen = @turn.rotate(point - @focus)
  scale = @scale(size) / max(1.0 - seen.z / (eye_distance * @reach), 0.1)
  vec3(size.x / 2.0 + seen.x * scale, size.y / 2.0 - seen.y * scale, seen.z)
}

// How brightly the lamp lights a surface, from 0 to 1. It hangs over the viewer's left shoulder.
pub fn Camera.light_on(self, normal: V3) -> F64 {
  0.5 + 0.5 * @turn.rotate(normal).dot(vec3(-0.42, 0.56, 0.71))
}

// The turn of something whose near side has been dragged by that many pixels.
pub fn dragged(turn: Turn, dx: F64, dy: F64) -> Turn {
  spun(turn, vec3(dy, dx, 0.0) * radians_a_pixel)
}

pub fn Camera.drag(edit self, dx: F64, dy: F64) { @turn = dragged(@turn, dx, dy) }

pub fn Camera.zoom_by(edit self, factor: F64) { @zoom = (@zoom * factor).clamp(0.6, 3.0) }

// The nearest turn at which `normal` points within `slack` radians of the viewer.
pub fn Camera.turn_toward(self, normal: V3, slack: F64) -> Turn {
  swing = space.Quat.rotation_between(@turn.rotate(normal), forward) else return @turn
  spin = swing.to_rotation_vector()
  spun(@turn, spin - geometry.shortened(spin, slack))
}

// The same view, moved to show all the points with `margin` to spare.
pub fn Camera.framing(self, points: [V3], margin: F64) -> Camera {
  focus = geometry.mean(points)
  Camera { ..self, focus, reach: geometry.reach(points, focus) + margin }
}

pub fn Camera.toward(self, goal: Camera, fraction: F64) -> Camera {
  Camera {
    turn: @turn.slerp(goal.turn, fraction),
    focus: @focus.mix(goal.focus, fraction),
    reach: @reach + (goal.reach - @reach) * fraction,
    zoom: goal.zoom,
  }
}

pub fn Camera.is_close_to(self, goal: Camera) -> Bool {
  @reach.is_near(goal.reach, 0.003)
    and geometry.are_close(
      space.Pose { turn: @turn, at: @focus },
      space.Pose { turn: goal.turn, at: goal.focus },
    )
}
