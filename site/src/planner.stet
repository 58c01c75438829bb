// Looks for moves that turn a shell into a ball.
import ./census
import ./corners
import ./moves { Move }
import ./patterns
import ./shell { Shell }

// How many shells the search keeps at each step, and how many it tries before it gives up.
const beam_width = 12
const most_shells_tried = 4000

// An open edge counts against a shell about as much as the sharpness of a corner that's missing 63
// degrees. A higher weight favors closing soon, and a lower one favors a smooth ball.
const open_edge_cost = 4000

// A ball needs curl, so this is taken off for each degree of it. A closed corner then counts in a
// shell's favor if it's missing under 60 degrees, and against it if it's missing more.
const credit_for_curl = 60

data Attempt { shell: Shell, moves: List<Move>, cost: Int = 0 }

// Follows the pattern's ball if the shell is still part of it, and otherwise improvises.
pub fn plan(shell: Shell, pattern_ball: Shell?) -> List<Move>? {
  if pattern_ball is some(ball) and by_pattern(shell, ball) is some(steps) { return steps }
  improvised(shell)
}

pub fn by_pattern(take shell: Shell, ball: Shell) -> List<Move>? {
  var steps = List<Move>()
  while not census.is_ball(shell) {
    move = try patterns.next_move(shell, try patterns.marks(shell, ball))
    shell = try moves.try_apply(shell, move)
    steps.push(move)
  }

  steps
}

// A beam search, so a shell that it gives up on may still have a way to close.
fn improvised(shell: Shell) -> List<Move>? {
  var beam: List<Attempt> = [Attempt { shell, moves: [] }], tried = 0
  while not beam.is_empty() and tried < most_shells_tried {
    for attempt in beam {
      if census.is_ball(attempt.shell) { return attempt.moves }
    }

    beam = beam.flat_map(continuations)
    tried += beam.size
    beam.sort_by(attempt => attempt.cost)
    beam.truncate(beam_width)
  }

  none
}

fn continuations(attempt: Attempt) -> List<Attempt> {
  gap = corners.tightest(attempt.shell)?.gap else return []
  moves.choices_at(gap.arriving).filter_map(move => {
    shell = try moves.try_apply(attempt.shell, move)
    Attempt { cost: cost(shell), shell, moves: attempt.moves + [move] }
  })
}

// A short rim is nearer to closing, and a sharp corner makes a lump.
fn cost(shell: Shell) -> Int {
  census.of(shell).open_edges * open_edge_cost
    + corners.closed(shell).sum(it => corners.sharpness(it.missing) - credit_for_curl * it.missing)
}
