import ./drape
import ./leather { Shape }
import ./patterns { Pattern }
import ./rescue
import ./samples

fn tilt(seed: Int) -> Turn {
  spun(geometry.no_turn, vec3(F64(seed), 0.7, 2.0 * F64(seed)))
}

test "a rounder ball goes farther and wobbles less, however it's put down" {
  turn = tilt(each(0..5))
  [samosa, dozen, football] = [Pattern.samosa, Pattern.dozen, Pattern.football].map(
    it => kick(samples.pumped(it).nodes, turn)
  ) else panic("there are three rolls")
  expect samosa.paces_at(99.0) < dozen.paces_at(99.0) < football.paces_at(99.0)
  expect samosa.wobble_at(99.0) > dozen.wobble_at(99.0) > football.wobble_at(99.0)
  expect samosa.ending() == :short and football.ending() == :goal
}

test "a football rolls nearly as far as a true sphere would" {
  // A sphere slows by 3.6 × ⅔ / (1 + ⅔) each second, so from 15 it goes 78.1, or 26 paces.
  roll = kick(samples.pumped(:football).nodes, tilt(0))
  expect 23.0 < roll.paces_at(99.0) < 26.0
}

test "a lumpy ball stays on the street, and comes to rest" {
  seed = each(0..10)
  ball = samples.pumped_doodle(seed)
  roll = kick(ball.nodes, tilt(seed))
  expect roll.seconds() < 15.0
  expect roll.poses.all(pose => pose.at.y > 0.3 and pose.at.z.abs() < street_half_width)
}

fn roll_through(points: [V3]) -> Roll {
  Roll { poses: points.map(at => space.Pose { turn: geometry.no_turn, at }) }
}

test "a goal is judged where the ball crosses the line" {
  roll = roll_through([vec3(0.0, 0.9, 0.0), vec3(45.0, 1.25, 3.0), vec3(60.0, 1.0, 5.0)])
  expect roll.ending() == :goal and roll.wobble_at(99.0) == 35 and roll.paces_at(1.0) == 20.0
  expect roll_through([vec3(45.0, 1.0, -3.3), vec3(60.0, 1.0, 0.0)]).ending() == :wide
  expect roll_through([vec3(44.9, 1.0, 0.0)]).ending() == :short
}

test "even a ball that was closed from a large tangle inflates the right way out, and rolls" {
  set_time_limit(120s)
  seed = each(0..40)
  ball = samples.pumped_doodle(seed, tries: 20 + seed)
  expect ball.panels.size > 12
  expect ball.edge_length > 0.0
  expect 0.0 < kick(ball.nodes, tilt(seed)).paces_at(99.0) < 26.0
}

// What has to hold of every kick of any ball. The picture shows nearly ten radii above the street.
fn expect_a_fair_roll(nodes: [V3], turn: Turn) {
  roll = kick(nodes, turn)
  expect roll.poses.all(pose => pose.at.x.abs() <= 30.0 * pace)
  expect roll.poses.all(pose => pose.at.z.abs() < street_half_width and -0.1 < pose.at.y < 8.0)

  // It has come to rest on the ground, and hasn't just run out of time.
  last = roll.poses[roll.poses.size - 1]
  heights = nodes.map(node => last.transform_point(node).y)
  expect roll.seconds() < 18.0
  expect heights.any(it => it < 0.05) and heights.all(it => -0.1 < it < 9.5)
}

// It's put down with each axis upright in turn, and then in other ways.
fn expect_fair_rolls(nodes: [V3]) {
  for axis in [origin, vec3(1.0, 0.0, 0.0), vec3(0.0, 0.0, 1.0)] {
    expect_a_fair_roll(nodes, spun(geometry.no_turn, axis * (pi / 2.0)))
  }

  for seed in 0..5 { expect_a_fair_roll(nodes, tilt(seed)) }
}

test "a tube of any width and length comes to rest on the street, within 30 paces" {
  set_time_limit(240s)
  lid = each(Shape.all)
  tube = samples.lidded_tube(lid, each(1, 3, 8, 15, 118 / lid.sides))
  expect_fair_rolls(samples.pumped_from(tube.shell, tube.hung()).nodes)
}

test "a large or knotted ball comes to rest on the street, within 30 paces" {
  set_time_limit(240s)
  panels = each(19, 45, 120)
  start =
    each(samples.strip(panels), samples.sheet(:square, panels), samples.sheet(:hexagon, panels))
  shell = samples.followed(start, rescue.moves_for(start, none) else panic("there's no plan"))
  expect_fair_rolls(samples.pumped_from(shell, drape.wrapped(shell)).nodes)
}

// A smooth ball that's been stretched two ways, and holds as much air as any other.
fn egg(length: F64, height: F64) -> List<V3> {
  List.filled_by(800, i => {
    z = 1.0 - (2.0 * F64(i) + 1.0) / 800.0
    (radius, angle) = ((1.0 - z * z).sqrt(), F64(i) * pi * (3.0 - 5.0.sqrt()))
    vec3(length * radius * angle.cos(), height * radius * angle.sin(), z) / (length * height).cbrt()
  })
}

test "any smooth ball, from a needle to a wheel, comes to rest on the street, within 30 paces" {
  set_time_limit(240s)
  (length, height) = (each(1.0, 1.5, 2.0, 4.0, 12.0, 40.0), each(1.0, 1.5, 2.0, 4.0, 12.0))
  expect_fair_rolls(egg(length, height))
}
