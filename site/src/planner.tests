import ./patterns { Pattern }
import ./samples { followed }

test "a shell that's on its pattern is finished by the pattern" {
  shell = samples.fan_of([:hexagon, :pentagon])
  steps = plan(shell, Pattern.football.finished()) else panic("no plan")
  expect followed(shell, steps).panels.size == 32
}

test "a shell that has left its pattern is still finished" {
  shell =
    each(samples.open_tube(7), samples.strip(9), samples.fan_of([:hexagon, :hexagon, :hexagon]))
  steps = plan(shell, Pattern.football.finished()) else panic("no plan")
  expect census.is_ball(followed(shell, steps))
}

test "there's no plan for a doughnut" { expect plan(samples.doughnut(), none) is none }

// How many of the shells he has a plan for. Each plan has to end in a ball.
fn count_finished(shells: [Shell]) -> Int {
  var finished = 0
  for shell in shells {
    steps = plan(shell, none) else continue
    expect census.is_ball(followed(shell, steps))
    finished += 1
  }

  finished
}

test "nine in ten small shells, sewn at random with up to 13 panels, can be finished" {
  set_time_limit(120s)
  shells = List.filled_by(40, seed => followed(samples.strip(1), samples.doodle(seed, 12)))
  expect shells.all(shell => 6 <= shell.panels.size <= 13)
  expect count_finished(shells) >= 36
}

// README.md quotes these figures. Some of the shells may have no way to close at all.
test "he finishes fewer random shells as they get larger" {
  set_time_limit(120s)
  (fewest_panels, most_panels, finished, tried) =
    each((1, 11, 83, 88), (12, 15, 49, 68), (16, 20, 34, 98), (21, 120, 10, 146))
  shells = List
    .filled_by(400, seed => followed(samples.strip(1), samples.doodle(seed, 8 + seed % 40)))
    .filter(shell => fewest_panels <= shell.panels.size <= most_panels)
  expect shells.size == tried
  expect count_finished(shells) >= finished
}
