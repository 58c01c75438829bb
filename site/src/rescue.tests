import ./census
import ./leather { Scrap, Shape }
import ./patterns { Pattern }
import ./samples { Start, Try, followed }

// How many panels he cuts out of a shell. What he does has to end in a ball.
fn cuts_in(shell: Shell) -> Int {
  steps = moves_for(shell, none) else panic("there's no plan")
  expect census.is_ball(followed(shell, steps))
  steps.count(move => move is :unpick(_))
}

test "any one panel can be finished" {
  expect cuts_in(Shell(Scrap { shape: each(Shape.all) })) == 0
}

test "a doughnut loses one ring" { expect cuts_in(samples.doughnut()) == 3 }

test "a shell that's on its pattern is finished by the pattern" {
  (shell, ball) = (samples.fan_of([:hexagon, :pentagon]), Pattern.football.finished())
  expect followed(shell, moves_for(shell, ball) else []).panels.size == 32
}

test "a sheet or a strip that has emptied the bag keeps nine tenths of its panels" {
  set_time_limit(120s)
  shell = each(
    samples.sheet(:hexagon, 120),
    samples.sheet(:square, 120),
    samples.sheet(:triangle, 120),
    samples.strip(120),
  )
  expect 1 <= cuts_in(shell) <= 12
}

test "a large tangle is finished" {
  set_time_limit(120s)
  panels = each(40, 60, 80, 100, 119, 120)
  expect cuts_in(samples.tangle(panels, panels)) <= panels - 15
}

test "whatever any tool has done to a shell, he makes a ball of it" (
  start: Start,
  tries: List<Try>,
) {
  set_time_limit(120s)
  shells = start.shells_after(tries)
  shell = shells[shells.size - 1]
  expect cuts_in(shell) < shell.panels.size
}

test "he finishes shells that the needle has given handles and extra openings" {
  set_time_limit(120s)
  seed = each(0..40)
  shells = each(Start.tube, Start.doughnut).shells_after(samples.random_tries(seed, 40 + 4 * seed))
  shell = shells[shells.size - 1]
  expect cuts_in(shell) < shell.panels.size
}

// README.md quotes these figures.
test "of 400 random shells he cuts none that the planner can finish, and keeps most of the rest" {
  set_time_limit(480s)
  var uncut = 0, cut = 0, panels = 0, kept = 0
  for seed in 0..400 {
    shell = followed(samples.strip(1), samples.doodle(seed, 8 + seed % 40))
    if planner.plan(shell, none) is some(steps) { expect moves_for(shell, none) == steps }
    cuts = cuts_in(shell)
    if cuts == 0 { uncut += 1 }
    if cuts == 0 or shell.panels.size > 30 { continue }
    cut += 1
    panels += shell.panels.size
    kept += shell.panels.size - cuts
  }

  expect 3 * kept >= 2 * panels
  expect uncut >= 185 and (cut, panels) == (205, 4452) and kept >= 3945
}
