import ./patterns { Pattern }
import ./samples { pumped }

test "before it's pumped, a solid's roundness is its inner radius over its outer" {
  // From a geometry book: 1/3, 1/√3 and 0.795.
  expect roundness(pumped(:samosa).nodes_at(0.0)) == 33
  expect roundness(pumped(:dice).nodes_at(0.0)) == 58
  expect roundness(pumped(:dozen).nodes_at(0.0)) == 79
}

test "air makes every pattern rounder, and the football is the roundest" {
  best = roundness(pumped(:football).nodes)
  expect best >= 96
  for pattern in Pattern.all {
    ball = pumped(pattern)
    expect roundness(ball.nodes_at(0.0)) < roundness(ball.nodes_at(1.0)) <= best
  }
}

test "a pattern is just as round in whatever order it's sewn, and however fast" {
  set_time_limit(120s)
  pattern = each(Pattern.all)
  usual = roundness(pumped(pattern).nodes)
  first = samples.fan_of([pattern.corner()[0]])
  for seed, pause in [0.03, 0.03, 0.1, 0.5] {
    ball = samples.pumped_after(first, samples.net_first(pattern, first, seed), pause)
    expect roundness(ball.nodes) == usual
  }
}

test "the mesh is airtight, and holds as much as a sphere of radius 1" {
  ball = pumped(each(Pattern.samosa, Pattern.lantern, Pattern.carnival))
  facets = ball.patches.flat_map(patch => patch.facets)
  sides = Set.of(facets.flat_map(it => [(it.a, it.b), (it.b, it.c), (it.c, it.a)]))
  expect sides.size == 3 * facets.size
  for side in sides { expect sides.has((side.1, side.0)) }

  (volume, center) = volume_and_center(facets, ball.nodes)
  expect volume.is_near(4.18879, 0.0001) and center.length() < 0.0001
}

test "a lumpy ball that was sewn at random inflates too" {
  set_time_limit(120s)
  ball = samples.pumped_doodle(each(0..30))
  expect ball.nodes.all(node => node.is_finite())
  expect roundness(ball.slack_nodes) <= roundness(ball.nodes) < 90

  (slack_volume, _) =
    volume_and_center(ball.patches.flat_map(patch => patch.facets), ball.slack_nodes)
  expect 0.0 < slack_volume < 0.9 * 4.18879
}
