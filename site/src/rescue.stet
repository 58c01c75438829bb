// Finds a way to make a ball of any shell, and keeps as much of it as it can.
import random
import ./effort { Effort }
import ./moves { Move }
import ./openings { Draft }
import ./planner
import ./rehearsal { Rehearsal }
import ./shell { Shell }

// How often the search starts afresh, and the effort after which it starts no more.
const most_tries = 12
const most_effort = 60_000_000

// How many edges in all the planner is given, as the cuts are made.
const edges_to_replan = 1000

// If nothing else works, one panel is kept, and the planner can finish any one. So it's only none
// if the rules allow no cut at all, which takes a save that has been edited by hand.
pub fn moves_for(shell: Shell, pattern_ball: Shell?) -> List<Move>? {
  if planner.plan(shell, pattern_ball) is some(steps) { return steps }
  if best_draft(shell) is some(draft) and rehearsed(shell, draft, pattern_ball) is some(steps) {
    return steps
  }

  is_kept = List.filled_by(shell.panels.size, panel => panel == 0)
  rehearsed(shell, Draft { is_kept, stitches: [], sharpness: 0 }, pattern_ball)
}

// The cutting stops as soon as the planner can finish what's left. It can take half a second to
// give up on a large shell, so there it's only asked after the last few cuts.
fn rehearsed(shell: Shell, draft: Draft, pattern_ball: Shell?) -> List<Move>? {
  var rehearsal = Rehearsal(shell, draft)
  while rehearsal.cut_next() {
    cuts_left = draft.cuts() - rehearsal.moves.size
    if cuts_left * rehearsal.shell.edges.size > edges_to_replan { continue }
    if planner.plan(rehearsal.shell, pattern_ball) is some(steps) { return rehearsal.moves + steps }
  }

  _ = try rehearsal.finish()
  rehearsal.moves
}

fn best_draft(shell: Shell) -> Draft? {
  var effort = Effort(), found = List<Draft>()
  whole = openings.drafts(shell, List.filled(shell.panels.size, true), 1, edit effort)
  if whole.first() is some(draft) { return draft }

  for seed in 0..most_tries {
    if grown(shell, seed, edit effort) is some(draft) { found.push(draft) }
    if effort.spent > most_effort or found.any(draft => draft.cuts() <= 1) { break }
  }

  found.min_by(draft => (draft.cuts(), draft.sharpness))
}

// Starts from one panel, and keeps each neighbor with which there's still a way to close. A compact
// patch suits a sheet and a straggling one suits a tangle, so the seeds take turns.
fn grown(shell: Shell, seed: Size, edit effort: Effort) -> Draft? {
  var rng = random.new(u64(seed)), best: Draft? = none
  var is_kept = List.filled(shell.panels.size, false), kept_neighbors = List.filled(is_kept.size, 0)
  luck = List.filled_by(is_kept.size, _ => rng.below(1000))
  var waiting: List<Size> = [rng.below(is_kept.size)]
  while waiting.pop() is some(panel) {
    is_kept[panel] = true
    drafts = openings.drafts(shell, is_kept, 1, edit effort)
    is_kept[panel] = not drafts.is_empty()
    best = some(drafts.first() else continue)

    for neighbor in neighbors(shell, panel) {
      kept_neighbors[neighbor] += 1
      if not is_kept[neighbor] and not waiting.has(neighbor) { waiting.push(neighbor) }
    }

    waiting.sort_by(it => (if seed % 2 == 0 { kept_neighbors[it] } else { 0 }, luck[it]))
  }

  best
}

fn neighbors(shell: Shell, panel: Size) -> List<Size> {
  shell.edges
    .filter(edge => edge.panel == panel)
    .filter_map(edge => shell.edges[try edge.mate].panel)
}
