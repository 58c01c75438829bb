import test_tabs { css }
import ./planner
import ./player { click_each, open_three_squares, open_workshop, sum }
import ./samples { Start, Try }

test "a saved ball comes back as it was" {
  work = samples.pattern_work(each(Pattern.all))
  expect json.decode<SavedWork>(json.encode(work.saved())).restored() == work
}

fn expect_to_come_back(shell: Shell) {
  work = samples.grown_work(shell)
  expect json.decode<SavedWork>(json.encode(work.saved())).restored() == work
}

test "a saved shell comes back as it was, after any moves" (start: Start, tries: List<Try>) {
  set_time_limit(120s)
  for shell in start.shells_after(tries) { expect_to_come_back(shell) }
}

test "a saved shell comes back as it was, all through a long run with every tool" {
  set_time_limit(120s)
  starts = samples.every_start()
  seed = each(0..starts.size)
  for shell in starts[seed].shells_after(samples.random_tries(seed, 150)) {
    expect_to_come_back(shell)
  }
}

test "a saved seam comes back the same whichever way the needle made it, and after a cut" {
  (a, b) = each((0, 478), (478, 0))
  tube = moves.apply(
    samples.strip(120),
    each(
      moves.Move.sew(samples.start(a), samples.finish(b)),
      moves.Move.sew(samples.finish(a), samples.start(b)),
    ),
  )
  expect_to_come_back(tube)
  expect_to_come_back(moves.apply(tube, :unpick(each(0, 60, 119))))
}

test "a save that puts a third edge in a seam, or has lost a pose, isn't restored" {
  var crowded = head_start().saved()
  crowded.seams.push(Seam { first: 0, second: 1 })
  expect crowded.restored() is none
  expect SavedWork { ..head_start().saved(), poses: [] }.restored() is none
}

test "the shell and its pattern outlast a reload" with test_tabs {
  tab = open_workshop()
  click_each(tab, ["New ball", "Lantern", "Stitch"])
  tab.reload()
  expect sum(tab) == "8 1 2 9" and tab.texts(css(".pattern")) == ["Lantern"]
  tab.click("Stitch")
  expect sum(tab) == "11 3 3 11"
}

test "a seam made by the needle outlasts a reload, and so does a cut" with test_tabs {
  tab = open_three_squares()
  click_each(tab, ["Needle", "Thread", "Turn left", "Turn left", "Turn left", "Stitch"])
  tab.reload()
  expect sum(tab) == "7 3 3 7"
  click_each(tab, ["Scissors", "Cut out"])
  tab.reload()
  expect sum(tab) == "6 1 2 7"
}

test "the page starts afresh from a damaged save" with test_tabs {
  tab = open_workshop()
  tab.click("Stitch")
  tab.store(:local, "bench", each("nonsense", `{"seams":[{"first":3,"second":99}]}`))
  tab.reload()
  expect sum(tab) == "18 7 5 16"
}

test "a save that the rules refuse is set aside before the page starts afresh" with test_tabs {
  damaged = each("nonsense", `{"scraps":[{"shape":"square"}],"seams":[{"first":3,"second":99}]}`)
  tab = open_workshop()
  tab.store(:local, "bench", damaged)
  tab.reload()
  tab.click("Stitch")
  expect tab.stored(:local, "bench.unread") == damaged
}

fn hung_for(work: Work, seconds: F64) -> Drape {
  var hung = work.hung()
  hung.settle(work.shell, seconds)
  hung
}

test "a pattern hangs right side out within three seconds, in whatever order it's sewn" {
  set_time_limit(240s)
  pattern = each(Pattern.all)
  first = samples.fan_of([pattern.corner()[0]])
  for seed in 0..8 {
    pause = [0.01, 0.03, 0.1, 0.5][seed % 4]
    work = samples.sewn(first, samples.net_first(pattern, first, seed), pause)
    for seconds in [2.9, 5.0] { expect samples.facing_in(hung_for(work, seconds).poses) == 0 }
  }
}

test "a ball that was saved inside out hangs right side out" {
  set_time_limit(120s)
  shell = each(Pattern.all).finished()
  work = samples.turned_inside_out(samples.wrapped_work(shell))
  expect samples.facing_in(work.poses) == shell.panels.size
  expect samples.facing_in(hung_for(work, 2.9).poses) == 0
}

test "a pattern that closed well doesn't jump" {
  set_time_limit(120s)
  pattern = each(Pattern.all)
  first = samples.fan_of([pattern.corner()[0]])
  steps = planner.plan(first, pattern.finished()) else panic("the cobbler knows every pattern")
  work = samples.sewn(first, steps, 0.32)
  expect work.hung().poses == work.poses
}

test "a tangle hangs as the pump would take it, and only jumps if it closed badly" {
  set_time_limit(240s)
  seed = each(0..24)
  work = samples.sewn(samples.strip(1), samples.closed_doodle(seed, 4 + seed), 0.3)
  expect work.hung().poses == work.poses

  knotted = samples.turned_inside_out(work)
  taken = samples.pumped_from(work.shell, Drape(work.shell, knotted.poses))
  hung = hung_for(knotted, 2.9)
  expect reach_of(hung.poses).is_near(reach_of(taken.poses), 0.05)
  expect samples.facing_in(hung.poses) == samples.facing_in(taken.poses)
  expect inflation.roundness(samples.pumped_from(work.shell, hung).nodes)
    == inflation.roundness(taken.nodes)
}

fn reach_of(poses: [Pose]) -> F64 {
  centers = poses.map(pose => pose.at)
  geometry.reach(centers, geometry.mean(centers))
}
