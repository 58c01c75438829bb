// How a ball hangs on the bench once it has closed.
import test_tabs { BrowserTab, css, wait }
import ./drape { Drape }
import ./geometry { Pose }
import ./inflation
import ./patterns { Pattern }
import ./planner
import ./player { click_each, open_workshop, pump_up, sum }
import ./samples { facing_in }
import ./work { Work }

fn hung_for(work: Work, seconds: F64) -> Drape {
  var hung = work.hung()
  hung.settle(work.shell, seconds)
  hung
}

test "a pattern hangs right side out within three seconds, in whatever order it's sewn" {
  set_time_limit(240s)
  pattern = each(Pattern.all)
  first = samples.fan_of([pattern.corner()[0]])
  for seed in 0..8 {
    pause = [0.01, 0.03, 0.1, 0.5][seed % 4]
    work = samples.sewn(first, samples.net_first(pattern, first, seed), pause)
    for seconds in [2.9, 5.0] { expect facing_in(hung_for(work, seconds).poses) == 0 }
  }
}

test "a ball that was saved inside out hangs right side out" {
  set_time_limit(120s)
  shell = each(Pattern.all).finished()
  work = samples.turned_inside_out(samples.wrapped_work(shell))
  expect facing_in(work.poses) == shell.panels.size
  expect facing_in(hung_for(work, 2.9).poses) == 0
}

test "a pattern that closed well doesn't jump" {
  set_time_limit(120s)
  pattern = each(Pattern.all)
  first = samples.fan_of([pattern.corner()[0]])
  steps = planner.plan(first, pattern.finished()) else panic("the cobbler knows every pattern")
  work = samples.sewn(first, steps, 0.32)
  expect work.hung().poses == work.poses
}

test "a tangle hangs as the pump would take it, and only jumps if it closed badly" {
  set_time_limit(240s)
  seed = each(0..24)
  work = samples.sewn(samples.strip(1), samples.closed_doodle(seed, 4 + seed), 0.3)
  expect work.hung().poses == work.poses

  knotted = samples.turned_inside_out(work)
  taken = samples.pumped_from(work.shell, Drape(work.shell, knotted.poses))
  hung = hung_for(knotted, 2.9)
  expect reach_of(hung.poses).is_near(reach_of(taken.poses), 0.05)
  expect facing_in(hung.poses) == facing_in(taken.poses)
  expect inflation.roundness(samples.pumped_from(work.shell, hung).nodes)
    == inflation.roundness(taken.nodes)
}

fn reach_of(poses: [Pose]) -> F64 {
  centers = poses.map(pose => pose.at)
  geometry.reach(centers, geometry.mean(centers))
}

fn expect_right_side_out(tab: BrowserTab) {
  expect facing_in(player.saved_bench(tab).poses) == 0

  // The outside is mustard, which has less blue in it than the suede inside. A seam may cross here.
  colors = List.filled_by(7, i => player.color_on_mat(tab, -0.18 + 0.06 * F64(i), 0.1))
  expect colors.count(color => color.a == 255 and color.r > 3 * color.b) >= 5
}

test "a samosa that closes inside out soon hangs right side out, and stays so" with test_tabs {
  set_time_limit(120s)
  tab = open_workshop()
  click_each(tab, ["New ball", "Samosa", "Stitch", "Stitch", "Turn right", "Stitch"])
  before = sum(tab)
  tab.click("Finish it")
  expect test_tabs.becomes_true(5s, () => sum(tab) == "4 6 4 2")
  wait(3s)
  expect_right_side_out(tab)
  tab.click("Undo")
  expect sum(tab) == before
  tab.click("Redo")
  tab.reload()
  wait(1s)
  expect_right_side_out(tab)
  pump_up(tab)
  expect tab.texts(css(".roundness")) == ["71%"]
}

test "a samosa that was saved inside out hangs right side out when the page opens" with test_tabs {
  set_time_limit(120s)
  work = samples.wrapped_work(Pattern.samosa.finished())
  tab = open_workshop(bench: samples.turned_inside_out(work))
  wait(3s)
  expect_right_side_out(tab)
  expect tab.is_disabled("Undo")
}
