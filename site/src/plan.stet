// What the cobbler says he'll do. His searches only propose moves, and this is where they're
// checked.
import ./census
import ./moves { Move }
import ./shell { Shell }
import ./unpicking

// Each move leads from one of the shells to the next.
pub type Plan { shells: List<Shell>, moves: List<Move> }
  claim is_route(@shells, @moves)
  claim census.is_ball(@shells[@moves.size])
  claim cuts_come_first(@moves)

// What's left of a plan. `crosses` has the panels that will go, in the order that he'll cut them.
pub data Outlook { next: Move, crosses: List<Size>, additions: Size, moves_left: Size }

// The player could have made every move, and the panels add up.
spec fn is_route(shells: [Shell], steps: [Move]) -> Bool {
  shells.size == steps.size + 1
    and (every at, move in steps {
      moves.apply(shells[at], move) returns next and next == shells[at + 1]
    })
    and every at, shell in shells {
      shell.panels.size
        == shells[0].panels.size - steps[..at].count(is_cut) + steps[..at].count(is_addition)
    }
}

fn is_cut(move: Move) -> Bool { move is :unpick(_) }

fn is_addition(move: Move) -> Bool { move is :add(_, _) }

// So he only cuts panels that are there to be chalked. And he dyes none.
fn cuts_come_first(steps: [Move]) -> Bool {
  cuts = steps.count(is_cut)
  steps[..cuts].all(is_cut) and steps[cuts..].all(move => move is not :unpick(_) | :dye(_, _))
}

pub fn checked(shell: Shell, take steps: List<Move>) -> Plan? {
  claim if result is some(plan) { plan.shells[0] == shell and plan.moves == steps }

  var shells: List<Shell> = [shell]
  for at, move in steps {
    invariant is_route(shells, steps[..at]) and shells[0] == shell

    shells.push(try moves.try_apply(shells[at], move))
  }

  if not census.is_ball(shells[steps.size]) or not cuts_come_first(steps) { return none }
  Plan { shells, moves: steps }
}

// It's none unless the shell is on the way. Its dyes make no difference.
pub fn Plan.outlook(self, shell: Shell) -> Outlook? {
  at = try @shells[..@moves.size].find_where(passed => passed.edges == shell.edges)
  @outlook_at(at)
}

// Each move that he makes leaves him one fewer, so he comes to the end.
pub proof fn keeps_his_place(plan: Plan, at: Size) {
  require at < plan.moves.size
  claim plan.outlook(plan.shells[at])?.moves_left == plan.moves.size - at
}

fn Plan.outlook_at(self, at: Size) -> Outlook {
  require at < @moves.size
  claim result.next == @moves[at]

  // He cuts and adds just as many panels as he says.
  claim result.crosses.size == @moves[at..].count(is_cut)
  claim @shells[@moves.size].panels.size
    == @shells[at].panels.size - result.crosses.size + result.additions

  // Each cut numbers the panels afresh, and this is what they were called to begin with.
  var names: List<Size> = List.filled_by(@shells[at].panels.size, panel => panel)
  var crosses = List<Size>()
  for step in at..@moves.size {
    invariant crosses.size == @moves[at..step].count(is_cut)

    :unpick(panel) = @moves[step] else continue
    crosses.push(names[panel])
    shell = @shells[step]
    names = unpicking.hinges(shell, panel).map(hinge => names[shell.edges[hinge].panel])
  }

  additions = @moves[at..].count(is_addition)
  Outlook { next: @moves[at], crosses, additions, moves_left: @moves.size - at }
}
