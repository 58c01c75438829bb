// Paints the street from the side, with the ball on it. Lengths are in ball radii, as in rolling.
import browser
import vectors { vec2, vec3 }
import ./canvas { Pen }
import ./geometry { V2, V3 }
import ./inflation { Inflated }
import ./paint_ball { Placing }
import ./rolling { Roll, goal_half_width, goal_line, pace, street_half_width }
import ./scenery

const eye_distance = 30.0
const eye_height = 7.0
const house_fronts = -13.0
const chalk = "rgb(255 252 240 / 0.75)"

// `x` is the place along the street that's in the middle of the canvas.
data Viewpoint { size: V2, x: F64, scale: F64 }

fn Viewpoint.scale_at(self, z: F64) -> F64 { @scale * eye_distance / (eye_distance - z) }

fn Viewpoint.project(self, point: V3) -> V2 {
  horizon = vec2(@size.x / 2.0, @size.y - 9.2 * @scale)
  horizon + vec2(point.x - @x, eye_height - point.y) * @scale_at(point.z)
}

fn Viewpoint.ground(self, x: F64, z: F64) -> V2 { @project(vec3(x, 0.0, z)) }

// Paints something flat that stands on the ground there, with its foot at the origin and y up.
fn Viewpoint.stand(self, pen: Pen, x: F64, z: F64, paint: fn()) {
  foot = @ground(x, z)
  pen.save()
  pen.translate(foot.x, foot.y)
  pen.scale(@scale_at(z), -@scale_at(z))
  paint()
  pen.restore()
}

// The street as it is that many seconds after the kick.
pub fn street(pen: Pen, size: V2, ball: Inflated, roll: Roll, seconds: F64) {
  pose = roll.pose_at(seconds)
  eye = Viewpoint { size, x: pose.at.x + 1.0, scale: min(size.y / 12.0, size.x / 10.0) }

  backdrop(pen, eye)
  road(pen, eye)
  children(pen, eye, seconds, roll.has_scored_at(seconds))
  goal_post(pen, eye, -goal_half_width)
  if pose.at.z > goal_half_width { goal_post(pen, eye, goal_half_width) }

  trail(pen, roll.up_to(seconds).map(it => eye.project(it.at)))
  radius = eye.scale_at(pose.at.z)
  canvas.oval(
    pen,
    eye.ground(pose.at.x + 0.15, pose.at.z),
    radius,
    radius * 0.24,
    "rgb(20 10 30 / 0.35)",
  )
  turn = geometry.spun(pose.turn, vec3(eye_height / eye_distance, 0.0, 0.0))
  paint_ball.ball(pen, ball, ball.nodes, Placing { center: eye.project(pose.at), radius, turn })
  if pose.at.z <= goal_half_width { goal_post(pen, eye, goal_half_width) }
}

fn backdrop(pen: Pen, eye: Viewpoint) {
  sky = pen.create_linear_gradient(0, 0, 0, eye.size.y * 0.5)
  sky.add_color_stop(0, "#7fbfdc")
  sky.add_color_stop(1, "#ffe6b8")
  pen.fill_style = sky
  pen.fill_rect(0, 0, eye.size.x, eye.size.y)

  (first, last) = eye.visible_steps(house_fronts, scenery.house_width)
  for number in first..=last {
    eye.stand(
      pen,
      F64(number) * scenery.house_width,
      house_fronts,
      () => scenery.house(pen, number),
    )
  }
}

// The first and last multiples of `step` along the street that it takes to fill the canvas.
fn Viewpoint.visible_steps(self, z: F64, step: F64) -> (Int, Int) {
  half_width = @size.x / 2.0 / @scale_at(z)
  (
    ((@x - half_width) / step).floor().to_int_clamped(),
    ((@x + half_width) / step).floor().to_int_clamped(),
  )
}

fn road(pen: Pen, eye: Viewpoint) {
  band(pen, eye, house_fronts, "#d6bf9d")
  band(pen, eye, -street_half_width - 0.8, "#a08d78")
  band(pen, eye, -street_half_width, "#6f6a70")
  band(pen, eye, street_half_width, "#d6bf9d")

  (first, last) = eye.visible_steps(-street_half_width, 0.25)
  for number in first..=last {
    z = (scenery.scatter(number) * 2.0 - 1.0) * (street_half_width - 0.3)
    radius = eye.scale_at(z) * (0.04 + 0.1 * scenery.scatter(7 * number))
    canvas.oval(
      pen,
      eye.ground(F64(number) * 0.25, z),
      radius,
      radius * 0.3,
      if number % 2 == 0 { "#5f5a61" } else { "#837e82" },
    )
  }

  for paces in 0..=30 by 5 {
    x = F64(paces) * pace
    width = eye.scale * if x == goal_line { 0.16 } else { 0.05 }
    canvas.line(
      pen,
      eye.ground(x, 0.4 - street_half_width),
      eye.ground(x, street_half_width - 0.3),
      chalk,
      width,
    )
    canvas.write(pen, "{paces}", eye.ground(x + 0.55, 4.9), eye.scale * 0.6, chalk)
  }
}

// Paints all the ground that's nearer than `z`.
fn band(pen: Pen, eye: Viewpoint, z: F64, color: Str) {
  canvas.box(pen, 0.0, eye.ground(0.0, z).y, eye.size.x, eye.size.y, color)
}

fn children(pen: Pen, eye: Viewpoint, seconds: F64, is_cheering: Bool) {
  for i, x in [7.0, 9.5, 23.0, 37.0, 49.0, 51.5, 58.0, 65.0, 72.0, 78.0] {
    hop = if is_cheering { (seconds * 7.0 + x).sin().abs() * 0.7 } else { 0.0 }
    eye.stand(pen, x, -8.5, () => scenery.child(pen, i + 1, is_cheering: is_cheering, hop: hop))
  }

  swing = if seconds == 0.0 { -0.7 } else { max(1.2 - seconds, 0.0) }
  eye.stand(pen, -2.2, -0.5, () => scenery.child(pen, 0, swing: swing))
}

fn goal_post(pen: Pen, eye: Viewpoint, z: F64) {
  eye.stand(pen, goal_line, z, () => scenery.cone(pen))
}

// The path of the ball's middle, which shows its wobble.
fn trail(pen: Pen, points: [V2]) {
  pen.begin_path()
  for point in points { pen.line_to(point.x, point.y) }
  canvas.stroke(pen, "rgb(255 214 110 / 0.9)", 2.5)
}
