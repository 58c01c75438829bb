import ./patterns { Pattern }
import ./samples { followed }

test "a shell that's on its pattern is finished by the pattern" {
  shell = samples.fan_of([:hexagon, :pentagon])
  steps = plan(shell, Pattern.football.finished()) else panic("no plan")
  expect followed(shell, steps).panels.size == 32
}

test "a shell that has left its pattern is still finished" {
  shell = each(samples.tube(7), samples.strip(9), samples.fan_of([:hexagon, :hexagon, :hexagon]))
  steps = plan(shell, Pattern.football.finished()) else panic("no plan")
  expect census.is_ball(followed(shell, steps))
}

test "there's no plan for a doughnut" { expect plan(samples.doughnut(), none) is none }

test "nine in ten shells that were sewn at random can be finished" {
  set_time_limit(120s)
  var finished = 0
  for seed in 0..40 {
    shell = followed(samples.strip(1), samples.doodle(seed, 12))
    steps = plan(shell, none) else continue
    expect census.is_ball(followed(shell, steps))
    finished += 1
  }

  expect finished >= 36
}
