// What the cobbler says he'll do. His searches only propose moves, and this is where they're
// checked.
import ./census
import ./moves { Move }
import ./shell { Shell }
import ./unpicking

// Each move leads from one of the shells to the next. A plan can pass through a shell twice, if a
// panel that's cut out is sewn back, so `place` says which of them he has got to.
pub type Plan { shells: List<Shell>, moves: List<Move>, place: Size = 0 }
  claim @place <= @moves.size
  claim is_route(@shells, @moves)
  claim census.is_ball(@shells[@moves.size])
  claim cuts_come_first(@moves)
  claim each_move_shows(@shells)

// What's left of a plan. `crosses` has the panels that will go, in the order that he'll cut them.
pub data Outlook { next: Move, crosses: List<Size>, additions: Size, moves_left: Size }

// The player could have made every move, and the panels add up.
spec fn is_route(shells: [Shell], steps: [Move]) -> Bool {
  shells.size == steps.size + 1
    and (every at, move in steps {
      moves.apply(shells[at], move) returns next and next == shells[at + 1]
    })
    and every at, shell in shells {
      shell.panels.size
        == shells[0].panels.size - steps[..at].count(is_cut) + steps[..at].count(is_addition)
    }
}

// So he can tell from the shell whether his next move has been made.
spec fn each_move_shows(shells: [Shell]) -> Bool {
  every at in 1..shells.size {
    not are_same_but_for_dyes_and_seam_order(shells[at - 1], shells[at])
  }
}

fn is_cut(move: Move) -> Bool { move is :unpick(_) }

fn is_addition(move: Move) -> Bool { move is :add(_, _) }

// So he only cuts panels that are there to be chalked. And he dyes none.
fn cuts_come_first(steps: [Move]) -> Bool {
  cuts = steps.count(is_cut)
  steps[..cuts].all(is_cut) and steps[cuts..].all(move => move is not :unpick(_) | :dye(_, _))
}

pub fn checked(shell: Shell, take steps: List<Move>) -> Plan? {
  claim if result is some(plan) {
    plan.shells[0] == shell and plan.moves == steps and plan.place == 0
  }

  var shells: List<Shell> = [shell]
  for at, move in steps {
    invariant is_route(shells, steps[..at]) and shells[0] == shell and each_move_shows(shells)

    next = try moves.try_apply(shells[at], move)
    if are_same_but_for_dyes_and_seam_order(shells[at], next) { return none }
    shells.push(next)
  }

  if not census.is_ball(shells[steps.size]) or not cuts_come_first(steps) { return none }
  Plan { shells, moves: steps }
}

// It's none unless the shell is on the way.
pub fn Plan.outlook(self, shell: Shell) -> Outlook? {
  claim if @place < @moves.size and shell == @shells[@place] {
    result?.next == @moves[@place] and result?.moves_left == @moves.size - @place
  }

  @outlook_at(try @place_of(shell))
}

// Moves his place to the shell, if that's on the way.
pub fn Plan.keep_up_with(edit self, shell: Shell) {
  claim identical(@shells, old @shells) and identical(@moves, old @moves)

  // Each of his moves takes him on by just one, so he makes them all, and each of them once.
  spec next = old @place + 1
  claim if next < @moves.size and shell == @shells[next] { @place == next }

  @place = @place_of(shell) else return
}

// He looks ahead first, since only Undo goes back.
fn Plan.place_of(self, shell: Shell) -> Size? {
  ahead =
    @shells[@place..@moves.size].find_where(it => are_same_but_for_dyes_and_seam_order(it, shell))
  if ahead is some(steps) { return @place + steps }
  @shells[..@place].find_last_where(it => are_same_but_for_dyes_and_seam_order(it, shell))
}

// The same moves can be made on both, as their panels and edges have the same numbers. Their
// corners may not, since those are numbered by the order of the seams.
fn are_same_but_for_dyes_and_seam_order(shell: Shell, other: Shell) -> Bool {
  shell.panels.map(panel => panel.shape) == other.panels.map(panel => panel.shape)
    and shell.edges.map(edge => edge.mate) == other.edges.map(edge => edge.mate)
}

fn Plan.outlook_at(self, at: Size) -> Outlook {
  require at < @moves.size
  claim result.next == @moves[at] and result.moves_left == @moves.size - at

  // He cuts and adds just as many panels as he says.
  claim result.crosses.size == @moves[at..].count(is_cut)
  claim @shells[@moves.size].panels.size
    == @shells[at].panels.size - result.crosses.size + result.additions

  // Each cut numbers the panels afresh, and this is what they were called to begin with.
  var names: List<Size> = List.filled_by(@shells[at].panels.size, panel => panel)
  var crosses = List<Size>()
  for step in at..@moves.size {
    invariant crosses.size == @moves[at..step].count(is_cut)

    :unpick(panel) = @moves[step] else continue
    crosses.push(names[panel])
    shell = @shells[step]
    names = unpicking.hinges(shell, panel).map(hinge => names[shell.edges[hinge].panel])
  }

  additions = @moves[at..].count(is_addition)
  Outlook { next: @moves[at], crosses, additions, moves_left: @moves.size - at }
}
