import ./patterns { Pattern }
import ./samples

fn tilt(seed: Int) -> Turn {
  spun(geometry.no_turn, vec3(F64(seed), 0.7, 2.0 * F64(seed)))
}

test "a rounder ball goes farther and wobbles less, however it's put down" {
  turn = tilt(each(0..5))
  [samosa, dozen, football] = [Pattern.samosa, Pattern.dozen, Pattern.football].map(
    it => kick(samples.pumped(it).nodes, turn)
  ) else panic("there are three rolls")
  expect samosa.paces_at(99.0) < dozen.paces_at(99.0) < football.paces_at(99.0)
  expect samosa.wobble_at(99.0) > dozen.wobble_at(99.0) > football.wobble_at(99.0)
  expect samosa.ending() == :short and football.ending() == :goal
}

test "a football rolls nearly as far as a true sphere would" {
  // A sphere slows by 3.6 × ⅔ / (1 + ⅔) each second, so from 15 it goes 78.1, or 26 paces.
  roll = kick(samples.pumped(:football).nodes, tilt(0))
  expect 23.0 < roll.paces_at(99.0) < 26.0
}

test "a lumpy ball stays on the street, and comes to rest" {
  seed = each(0..10)
  ball = samples.pumped_doodle(seed)
  roll = kick(ball.nodes, tilt(seed))
  expect roll.seconds() < 15.0
  expect roll.poses.all(pose => pose.at.y > 0.3 and pose.at.z.abs() < street_half_width)
}

fn roll_through(points: [V3]) -> Roll {
  Roll { poses: points.map(at => space.Pose { turn: geometry.no_turn, at }) }
}

test "a goal is judged where the ball crosses the line" {
  roll = roll_through([vec3(0.0, 0.9, 0.0), vec3(45.0, 1.25, 3.0), vec3(60.0, 1.0, 5.0)])
  expect roll.ending() == :goal and roll.wobble_at(99.0) == 35 and roll.paces_at(1.0) == 20.0
  expect roll_through([vec3(45.0, 1.0, -3.3), vec3(60.0, 1.0, 0.0)]).ending() == :wide
  expect roll_through([vec3(44.9, 1.0, 0.0)]).ending() == :short
}

test "even a ball that was closed from a large tangle inflates the right way out, and rolls" {
  set_time_limit(120s)
  seed = each(0..40)
  ball = samples.pumped_doodle(seed, tries: 20 + seed)
  expect ball.panels.size > 12
  expect ball.edge_length > 0.0
  expect 0.0 < kick(ball.nodes, tilt(seed)).paces_at(99.0) < 26.0
}
