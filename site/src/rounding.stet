// Looks for a patch of a ball to cut out, and a way to fill the hole that makes the ball rounder.
import ./census { Ball }
import ./corners
import ./drape { Drape }
import ./effort { Effort }
import ./geometry { Pose }
import ./inflation
import ./moves { Move }
import ./openings { Draft }
import ./patterns
import ./rehearsal { Rehearsal }
import ./shell { Shell }

// Each stage takes longer over a ball than the one before, so it's given fewer.
const ways_to_fill = 60
const drafts_of_each_patch = 3
const most_guessed = 120
const most_pumped = 8

// The effort after which a stage takes no more, which only a large ball comes to.
const most_effort_a_stage = 40_000_000

// `poses` say how the altered ball has to hang, since a lumpy one may pump up differently
// otherwise.
pub data Alteration { moves: List<Move>, before: Int, after: Int, poses: List<Pose> }

data Candidate { ball: Ball, moves: List<Move>, sharpness: Int }
data Measured { ball: Ball, alteration: Alteration }

pub fn alteration(ball: Ball, take hung: Drape) -> Alteration? {
  claim if result is some(found) {
    found.moves.count(move => move is :unpick(_)) <= ball.shell.panels.size / 3
      and found.after >= found.before + 2
  }

  pumped = inflation.inflate(ball, hung)
  before = inflation.roundness(pumped.nodes)
  if before + 2 > 100 { return none }

  candidates = rehearsed(ball.shell, drafts(ball.shell, Drape(ball.shell, pumped.poses)))
  found = likeliest(candidates).filter_map(it => measured(it, before))
  best_of(found, ball.shell.panels.size)
}

fn best_of(take found: List<Measured>, panel_count: Size) -> Alteration? {
  claim if result is some(best) {
    best.cuts() <= panel_count / 3 and best.after >= best.before + 2
  }

  found.sort_by(it => (-it.alteration.after, it.alteration.cuts()))
  for it in found {
    best = it.alteration
    is_worth_it = best.cuts() <= panel_count / 3 and best.after >= best.before + 2
    if is_worth_it and it.can_be_promised() { return best }
  }

  none
}

fn Alteration.cuts(self) -> Size { @moves.count(move => move is :unpick(_)) }

// Patches spread out from each corner, beginning with those that stick out farthest.
fn drafts(shell: Shell, hung: Drape) -> List<Draft> {
  points = hung.points(shell)
  middle = geometry.mean(points)
  var patches = Set<List<Bool>>(), found = List<Draft>(), effort = Effort()
  for corner in corners.closed(shell)
      .sorted_by(it => (-(points[it.id] - middle).length()).ordered_bits()) {
    own = corner.edges.map(edge => shell.edges[edge].panel)
    var nearest: List<Size> = List.filled_by(shell.panels.size, panel => panel)
    nearest.sort_by(
      it => (not own.has(it), (hung.poses[it].at - points[corner.id]).length().ordered_bits())
    )
    var is_kept = List.filled(shell.panels.size, true)
    for panel in nearest[..nearest.size / 3] {
      is_kept[panel] = false
      if not patches.add(is_kept) { continue }

      // A few large panels can be rounder than their sharp corners suggest.
      ways = openings.drafts(shell, is_kept, ways_to_fill, edit effort)
      found.extend(ways[..min(ways.size, drafts_of_each_patch)])
      if ways.min_by(way => way.stitches.size) is some(simplest) { found.push(simplest) }
    }

    if effort.spent > most_effort_a_stage { break }
  }

  found
}

// The smoothest of the drafts. Of those that make the same ball, it keeps the one with fewest cuts.
fn rehearsed(shell: Shell, take found: List<Draft>) -> List<Candidate> {
  found.sort_by(draft => (draft.sharpness, draft.cuts()))
  var candidates = List<Candidate>(), effort = Effort()
  for draft in found {
    if effort.spent > most_effort_a_stage or candidates.size == most_guessed { break }
    effort.add_cuts(draft.cuts(), shell.edges.size)
    var rehearsal = Rehearsal(shell, draft)
    ball = rehearsal.finish() else continue
    if candidates.any(it => it.sharpness == draft.sharpness and are_same_solid(it.ball, ball)) {
      continue
    }

    candidates.push(Candidate { ball, moves: rehearsal.moves, sharpness: draft.sharpness })
  }

  candidates
}

// Only the shapes and how they meet count, and not the dyes or the order of the panels or the
// seams. Marks are found if one ball is part of the other, which it can only be if it's all of it.
fn are_same_solid(ball: Ball, other: Ball) -> Bool {
  patterns.marks(ball.shell, other.shell) is not none
}

fn likeliest(candidates: [Candidate]) -> List<Candidate> {
  guesses = candidates.map(it => inflation.rough_roundness(it.ball))
  var order: List<Size> = List.filled_by(candidates.size, place => place)
  order.sort_by(place => -guesses[place])
  order.truncate(most_pumped)
  order.map(place => candidates[place])
}

// It's none for a ball that never comes to rest, whose rating would depend on when it was pumped.
fn measured(candidate: Candidate, before: Int) -> Measured? {
  ball = candidate.ball
  rested = try drape.at_rest(ball.shell)
  after = inflation.roundness(inflation.pumped_from(ball, rested).nodes)
  Measured {
    ball,
    alteration: Alteration { moves: candidate.moves, before, after, poses: rested.poses },
  }
}

// The bench has to leave the ball hanging as it is, and the pump has to give it the same rating.
fn Measured.can_be_promised(self) -> Bool {
  hung = Drape(@ball.shell, @alteration.poses)
  inflation.shaken_out(@ball, hung).poses == hung.poses
    and inflation.roundness(inflation.inflate(@ball, hung).nodes) == @alteration.after
}
