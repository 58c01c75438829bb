import ./leather { Dye, Scrap }
import ./patterns { Pattern }
import ./rescue
import ./samples

test "moves that are refused, make no ball, or cut what they added, are no plan" {
  shell = moves.apply(Pattern.dice.finished(), :unpick(0))
  edge = shell.edges.find_where(it => it.mate is none) else panic("there's no hole")
  lid = Move.add(edge, Scrap { shape: :square })
  expect checked(shell, [lid]) is not none
  expect checked(shell, []) is none
  expect checked(shell, [lid, lid]) is none
  expect checked(shell, [:dye(0, :sky), lid]) is none
  expect checked(shell, [lid, :unpick(5), lid]) is none
}

test "he cuts just the panels that have crosses, and adds as many as he said" {
  set_time_limit(120s)
  start = each(samples.doughnut(), samples.tangle(28, 1), samples.tangle(45, 2))
  steps = rescue.moves_for(start, none) else panic("there are no moves")
  plan = checked(start, steps) else panic("there's no plan")
  expect plan.outlook(start)?.crosses.is_empty() == false

  // From each shell on the way, the panels are told apart by dyes that he never uses.
  for at in 0..steps.size {
    var shell = samples.followed(start, steps[..at])
    said = plan.outlook(shell) else panic("the shell is on the way")
    for panel in 0..shell.panels.size {
      shell.dye(panel, if said.crosses.has(panel) { Dye.sky } else { Dye.olive })
    }

    kept = shell.panels.count(panel => panel.dye == :olive)
    while plan.outlook(shell) is some(left) { shell = moves.apply(shell, left.next) }
    expect census.is_ball(shell) and shell.panels.size == kept + said.additions
    expect shell.panels.count(panel => panel.dye == :olive) == kept
    expect not shell.panels.any(panel => panel.dye == :sky)
  }
}
