// The cobbler next door, who has a plan for any shell, gives hints, and will finish it if he's
// asked.
import worker
import ./bench
import ./hand
import ./plan { Plan }
import ./planner
import ./rounding { Alteration }
import ./saving
import ./swapping
import ./thinking

pub type Errand = hint | finish

// Where things stand with a plan that has cuts. Only Make it rounder has the last three.
pub type Dealing = offered | at_work | thinking | no_better | unanswered

data Promise { plan: Plan, alteration: Alteration }

// He keeps to one plan once he's been asked for it. Planning afresh might never close the shell.
var followed: Plan? = none

// His plan for the shell as it is, if that's not on the way of the one that he's following.
var fresh: Plan? = none

// The alteration that he has offered or is making. It's forgotten if he's interrupted.
var promise: Promise? = none

// What he was asked while he was thinking.
var errand: Errand? = none
var is_hinted = false
pub var dealing: Dealing? = none

// The count of the bench's changes after his own last move.
var own_change = 0

// His worker couldn't be loaded, or had no plan.
pub var has_no_answer = false

live followed_outlook = if @promise is some(promise) {
  promise.plan.outlook(bench.shell)
} else {
  @followed?.outlook(bench.shell)
}

pub live outlook = if @followed_outlook is none {
  @fresh?.outlook(bench.shell)
} else {
  @followed_outlook
}

pub live crosses: List<Size> = if @is_hinted or @dealing is not none {
  @followed_outlook?.crosses else []
} else {
  []
}

// The ball's roundness before and after the alteration.
pub live gain = @promise.map(it => (it.alteration.before, it.alteration.after))

// Dyes make no difference to a plan.
live edges = bench.shell.edges

task forget_plan {
  restart on bench.pattern

  @followed = none
}

task notice_changes {
  restart on bench.changes

  if edit @followed is some(plan) { plan.keep_up_with(bench.shell) }
  if edit @promise is some(promise) { promise.plan.keep_up_with(bench.shell) }
  if bench.changes == @own_change { return }
  is_hint_followed = @dealing != :at_work and bench.was_just_cut and @followed_outlook is not none
  keeps_chalk = @is_hinted and is_hint_followed
  stand_back()
  @is_hinted = keeps_chalk
}

// Withdraws any offer, and leaves any work where he has got to.
pub fn stand_back() {
  work.stop()
  @errand = none
  @dealing = none
  @promise = none
  @is_hinted = false
  @has_no_answer = false
}

task think {
  run while not bench.is_ball and @followed_outlook is none and not @has_no_answer
  restart on @edges, bench.pattern

  // A pattern needs no search.
  @fresh = by_pattern()
  if @fresh is not none { return }

  // A worker that's stopped has to be started again, so he lets a run of stitches go by.
  await sleep(100ms)
  (shell, saved) = (bench.shell, bench.current.saved())
  found = await worker.run(() => plan.checked(shell, try thinking.rescue_moves(saved)))
  @fresh = found else none
  @has_no_answer = @fresh is none
  if @errand.take() is some(asked) and not @has_no_answer { ask(asked) }
}

fn by_pattern() -> Plan? {
  if bench.marks is none { return none }
  plan.checked(bench.shell, try planner.by_pattern(bench.shell, try bench.pattern_ball))
}

pub fn ask(asked: Errand) {
  if bench.is_ball { return }
  said = @outlook else {
    @errand = asked
    @has_no_answer = false
    return
  }

  if @followed_outlook is none { @followed = @fresh.take() }
  match asked {
    :hint => {
      @is_hinted = true
      hand.prepare(said.next)
    }
    :finish => if said.crosses.is_empty() { work() } else { offer() }
  }
}

pub fn make_it_rounder() {
  stand_back()
  @dealing = :thinking
}

task think_about_lumps {
  run while @dealing == :thinking

  (shell, saved) = (bench.shell, bench.current.saved())
  answer = await worker.run(() => {
    alteration = try thinking.alteration(saved)
    some(Promise { plan: try plan.checked(shell, alteration.moves), alteration })
  })

  @promise = answer else {
    @dealing = :unanswered
    return
  }

  if @promise is none { @dealing = :no_better } else { offer() }
}

fn offer() {
  @dealing = :offered
  hand.watch(@crosses)
}

pub fn go_ahead() {
  offered_at = bench.changes
  saving.catch_up()
  if @dealing != :offered or bench.changes != offered_at { return }

  swapping.swap_for_a_copy()
  @dealing = :at_work
  work()
}

pub action work() {
  skip if running

  // All that he does is one step for Undo, which a swap has already begun.
  var has_begun = @dealing == :at_work
  while @followed_outlook is some(left) {
    hand.prepare(left.next)
    hand.use_tool(joins_last_step: has_begun)
    has_begun = true
    @own_change = bench.changes
    if left.moves_left == 1 { break }

    // The view turns to each cut before it's made.
    if @followed_outlook?.next is some(:unpick(panel)) {
      hand.prepare(:unpick(panel))
      await sleep(320ms)
    }

    await sleep(320ms)

    // If this tab has been asleep, he mustn't save over what was sewn in another.
    saving.catch_up()
    if bench.changes != @own_change { return }
  }

  if @promise.take() is some(kept) { bench.hang(kept.alteration.poses) }
  @dealing = none
  @is_hinted = false
}
