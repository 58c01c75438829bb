// The cobbler next door, who has a plan for any shell, gives hints, and will finish it if he's
// asked.
import worker
import ./bench
import ./plan { Plan }
import ./planner
import ./thinking

pub type Errand = hint | finish

// He keeps to one plan once he's been asked for it. Planning afresh might never close the shell.
var followed: Plan? = none

// His plan for the shell as it is, if that's not on the way of the one that he's following.
var fresh: Plan? = none

// What he was asked while he was thinking.
var errand: Errand? = none
var is_chalked = false

// His worker couldn't be loaded, or had no plan.
pub var has_no_answer = false

live followed_outlook = @followed?.outlook(bench.shell)

pub live outlook = if @followed_outlook is none {
  @fresh?.outlook(bench.shell)
} else {
  @followed_outlook
}

pub live crosses: List<Size> = if @is_chalked { @followed_outlook?.crosses else [] } else { [] }

// Dyes make no difference to a plan.
live edges = bench.shell.edges

task forget_plan {
  restart on bench.pattern

  @followed = none
}

task notice_changes {
  restart on bench.changes

  @errand = none
  @has_no_answer = false
  if not bench.was_just_cut or @followed_outlook is none { @is_chalked = false }
}

task think {
  run while not bench.is_ball and @followed_outlook is none and not @has_no_answer
  restart on @edges, bench.pattern

  // A pattern needs no search.
  @fresh = by_pattern()
  if @fresh is not none { return }

  // A worker that's stopped has to be started again, so he lets a run of stitches go by.
  await sleep(100ms)
  (shell, saved) = (bench.shell, bench.current_work().saved())
  found = await worker.run(() => plan.checked(shell, try thinking.rescue_moves(saved)))
  @fresh = found else none
  @has_no_answer = @fresh is none
  if @errand.take() is some(asked) and not @has_no_answer { ask(asked) }
}

fn by_pattern() -> Plan? {
  if bench.marks is none { return none }
  plan.checked(bench.shell, try planner.by_pattern(bench.shell, try bench.pattern_ball))
}

pub fn ask(asked: Errand) {
  if bench.is_ball { return }
  said = @outlook else {
    @errand = asked
    @has_no_answer = false
    return
  }

  if @followed_outlook is none { @followed = @fresh.take() }
  if asked == :finish and said.crosses.is_empty() {
    work()
  } else {
    @is_chalked = true
    bench.prepare(said.next)
  }
}

pub action work() {
  skip if running

  var has_begun = false
  while @followed_outlook is some(left) {
    bench.prepare(left.next)
    bench.use_tool(joins_last_step: has_begun)
    has_begun = true
    if bench.is_ball { return }

    // He stands back if the player changes anything.
    left_at = bench.changes
    await sleep(320ms)
    if bench.changes != left_at { return }
  }
}
