import random
import ./leather { Dye, Scrap }
import ./patterns { Pattern }
import ./planner
import ./rescue
import ./samples
import ./work

test "moves that are refused, make no ball, or cut what they added, are no plan" {
  shell = moves.apply(Pattern.dice.finished(), :unpick(0))
  edge = shell.edges.find_where(it => it.mate is none) else panic("there's no hole")
  lid = Move.add(edge, Scrap { shape: :square })
  expect checked(shell, [lid]) is not none
  expect checked(shell, []) is none
  expect checked(shell, [lid, lid]) is none
  expect checked(shell, [:dye(0, :sky), lid]) is none
  expect checked(shell, [lid, :unpick(5), lid]) is none
}

test "he cuts just the panels that have crosses, and adds as many as he said" {
  set_time_limit(120s)
  start = each(samples.doughnut(), samples.tangle(28, 1), samples.tangle(45, 2))
  steps = rescue.moves_for(start, none) else panic("there are no moves")
  plan = checked(start, steps) else panic("there's no plan")
  expect plan.outlook(start)?.crosses.is_empty() == false

  // From each shell on the way, the panels are told apart by dyes that he never uses.
  for at in 0..steps.size {
    var shell = samples.followed(start, steps[..at])
    said = plan.outlook(shell) else panic("the shell is on the way")
    for panel in 0..shell.panels.size {
      shell.dye(panel, if said.crosses.has(panel) { Dye.sky } else { Dye.olive })
    }

    kept = shell.panels.count(panel => panel.dye == :olive)
    while plan.outlook(shell) is some(left) { shell = moves.apply(shell, left.next) }
    expect census.is_ball(shell) and shell.panels.size == kept + said.additions
    expect shell.panels.count(panel => panel.dye == :olive) == kept
    expect not shell.panels.any(panel => panel.dye == :sky)
  }
}

// He has to end in a ball, after just the cuts and additions that he names at the start.
fn expect_his_word_kept(take plan: Plan, take shell: Shell) {
  said = plan.outlook(shell) else panic("the shell is on the way")
  var made = List<Move>()
  for _ in 0..said.moves_left {
    left = plan.outlook(shell) else break
    shell = moves.apply(shell, left.next)
    plan.keep_up_with(shell)
    made.push(left.next)
  }

  expect census.is_ball(shell)
  expect (made.count(is_cut), made.count(is_addition)) == (said.crosses.size, said.additions)
}

test "he keeps his word, whichever panels he cuts out of a ball, even if he sews them back" {
  set_time_limit(120s)
  seed = each(0..200)
  ball = samples.followed(samples.strip(1), samples.closed_doodle(seed % 20, 8))
  var rng = random.new(u64(seed)), shell = ball, cuts = List<Move>()
  for _ in 0..=seed % 4 {
    // The newest panels are the likeliest to come back with the numbers that they had.
    cut = Move.unpick(shell.panels.size - 1 - rng.below(min(shell.panels.size, 3)))
    shell = moves.try_apply(shell, cut) else continue
    cuts.push(cut)
  }

  steps = cuts + (planner.plan(shell, ball) else panic("the panels can be sewn back"))
  expect_his_word_kept(checked(ball, steps) else panic("there's no plan"), ball)
}

test "he keeps his word, even if two seams have since been undone and sewn in the other order" {
  set_time_limit(240s)
  seed = each(40..60)
  shell = samples.followed(samples.strip(1), samples.doodle(seed, 20 + seed % 30))
  steps = rescue.moves_for(shell, none) else panic("there are no moves")
  plan = checked(shell, steps) else panic("there's no plan")
  for at in 1..shell.seams.size {
    var seams = copy shell.seams
    seams.swap(at - 1, at)
    again = work.sewn_again(shell.panels.map(panel => panel.scrap()), seams) else continue
    if plan.outlook(again) is not none { expect_his_word_kept(plan, again) }
  }
}

test "he goes back with Undo, and keeps his place while the shell is off the way" {
  start = samples.doughnut()
  steps = rescue.moves_for(start, none) else panic("there are no moves")
  var plan = checked(start, steps) else panic("there's no plan")
  for made in [1, 2, 1, 0, 2] {
    shell = samples.followed(start, steps[..made])
    plan.keep_up_with(shell)
    plan.keep_up_with(samples.strip(2))
    expect plan.place == made and plan.outlook(shell)?.moves_left == steps.size - made
  }
}
