// The cobbler next door, who gives hints and will finish a shell if he's asked.
import widgets/toasts
import ./bench
import ./moves { Move }
import ./planner
import ./shell { Edge }

// A move of the plan, and the edges of the shell that it's for.
data Step { edges: List<Edge>, move: Move }

// He keeps to one plan while it's followed. Planning afresh each time might never close the shell.
var route = List<Step>()

task forget_route {
  restart on bench.pattern

  @route = []
}

pub view Cobbler() {
  <h2>"Ask the cobbler"</h2>

  // On a phone these buttons are below the mat, and his work should be seen.
  <div class="pair">
    <button
      disabled={finish.running}
      on.click={
        Window.scroll_into_view("top")
        _ = hint()
      }
    >
      "Hint"
    </button>
    <button
      on.click={
        Window.scroll_into_view("top")
        if finish.running { finish.stop() } else { finish() }
      }
    >
      if finish.running { "Stop" } else { "Finish it" }
    </button>
  </div>
}

// Puts the next move in the player's hand. Returns false if there's none.
pub fn hint() -> Bool {
  if bench.is_ball { return false }
  if planned_move() is none { plan_route() }
  move = planned_move() else {
    toasts.show(
      "The cobbler can’t see how to make a ball of this. Undo, or cut a panel out.",
      kind: :warning,
    )
    return false
  }

  bench.prepare(move)
  true
}

action finish() {
  skip if running

  var has_begun = false
  while hint() {
    bench.use_tool(joins_last_step: has_begun)
    has_begun = true
    if bench.is_ball { return }

    // He stands back if the player changes anything.
    left_as = bench.shell
    await sleep(320ms)
    if bench.shell != left_as { return }
  }
}

fn planned_move() -> Move? {
  @route.first_where(step => step.edges == bench.shell.edges)?.move
}

fn plan_route() {
  @route = []
  var shell = bench.shell
  for move in planner.plan(bench.shell, bench.pattern_ball) else [] {
    @route.push(Step { edges: shell.edges, move })
    shell = moves.try_apply(shell, move) else panic("the planner has tried this move")
  }
}
