// The cobbler next door, who has a plan for any shell, gives hints, and will finish it if he's
// asked.
import worker
import ./bench
import ./hand
import ./plan { Outlook, Plan }
import ./planner
import ./rounding { Alteration }
import ./saving
import ./shell { Shell }
import ./swapping
import ./thinking

pub type Errand = hint | finish

// What he's doing. An offer has an alteration if it's to make a ball rounder.
pub type Stage =
  | idle
  | asked(Errand)             // He'll do this once he has a plan.
  | finishing                 // He's carrying out a plan that has no cuts, so it needed no offer.
  | seeking_rounder           // He's looking for an alteration.
  | no_better                 // He found none.
  | offering(Alteration?)     // He has chalked his cuts, and waits for an answer.
  | going_ahead(Alteration?)  // He's carrying out what he offered.
  | no_answer                 // His worker couldn't be loaded, or had no plan.

// Why he holds a plan. Of those that the shell is on the way of, the first here is in force.
type Footing =
  | promised  // It makes the alteration, and is forgotten if he's interrupted.
  | followed  // He was asked for it, and keeps to it. Planning afresh might never close the shell.
  | proposed  // He thought of it unasked, and thinks again after each change.

pub var stage = Stage.idle
var plans = Map<Footing, Plan>()

// A hint chalks the crosses, whatever else he's doing.
var is_hinted = false

// The count of the bench's changes after his own last move.
var own_change = 0

live in_force = first_on_the_way(@plans, bench.shell)

// What he would do from here.
pub live outlook = @in_force.map(((_, said)) => said)

// The same, unless he has only proposed it.
live commitment = if @in_force is some((:proposed, _)) { none } else { @outlook }

pub live is_at_work = @stage is :finishing | :going_ahead(_)

pub live crosses: List<Size> = if @is_hinted or @stage is :offering(_) | :going_ahead(_) {
  @commitment?.crosses else []
} else {
  []
}

// Dyes make no difference to a plan.
live edges = bench.shell.edges

fn first_on_the_way(plans: Map<Footing, Plan>, shell: Shell) -> (Footing, Outlook)? {
  for footing in Footing.all {
    if plans.get(footing)?.outlook(shell) is some(said) { return (footing, said) }
  }

  none
}

fn forget(footing: Footing) { _ = @plans.swap_remove(footing) }

task forget_followed_plan {
  restart on bench.pattern

  forget(:followed)
}

task forget_proposed_plan {
  restart on @edges, bench.pattern

  forget(:proposed)
}

task notice_changes {
  restart on bench.changes

  for _, edit plan in @plans { plan.keep_up_with(bench.shell) }
  if bench.changes == @own_change { return }

  is_hint_followed =
    bench.was_just_cut and @commitment is not none and @stage is not :going_ahead(_)
  if not is_hint_followed { @is_hinted = false }
  leave_off()
}

// Withdraws any offer, and leaves any work where he has got to.
fn leave_off() {
  @stage = :idle
  forget(:promised)
}

// He leaves off, and wipes a hint's crosses too.
pub fn stand_back() {
  leave_off()
  @is_hinted = false
}

task think {
  run while not bench.is_ball and @commitment is none and @stage is not :no_answer
  restart on @edges, bench.pattern

  // A pattern needs no search.
  if by_pattern() is some(found) {
    @plans[:proposed] = found
    return
  }

  // A worker that's stopped has to be started again, so he lets a run of stitches go by.
  await sleep(100ms)
  (shell, saved) = (bench.shell, bench.current.saved())
  answer = await worker.run(() => plan.checked(shell, try thinking.rescue_moves(saved)))
  some(some(found)) = answer else {
    @stage = :no_answer
    return
  }

  @plans[:proposed] = found
  if @stage is :asked(errand) {
    @stage = :idle
    ask(errand)
  }
}

fn by_pattern() -> Plan? {
  if bench.marks is none { return none }
  plan.checked(bench.shell, try planner.by_pattern(bench.shell, try bench.pattern_ball))
}

pub fn ask(errand: Errand) {
  if bench.is_ball { return }
  (footing, said) = @in_force else {
    @stage = :asked(errand)
    return
  }

  if footing == :proposed and @plans.swap_remove(footing) is some(plan) { @plans[:followed] = plan }
  match errand {
    :hint => {
      @is_hinted = true
      hand.prepare(said.next)
    }
    :finish => if said.crosses.is_empty() { @stage = :finishing } else { offer(none) }
  }
}

pub fn make_it_rounder() {
  stand_back()
  @stage = :seeking_rounder
}

task seek_rounder {
  run while @stage is :seeking_rounder

  (shell, saved) = (bench.shell, bench.current.saved())
  answer = await worker.run(() => {
    alteration = try thinking.alteration(saved)
    some((try plan.checked(shell, alteration.moves), alteration))
  })

  match answer {
    none => @stage = :no_answer
    some(none) => @stage = :no_better
    some(some((promised, alteration))) => {
      @plans[:promised] = promised
      offer(alteration)
    }
  }
}

fn offer(take alteration: Alteration?) {
  @stage = :offering(alteration)
  hand.watch(@crosses)
}

pub fn go_ahead() {
  offered_at = bench.changes
  saving.catch_up()
  if bench.changes != offered_at { return }
  :offering(alteration) = @stage else return

  swapping.swap_for_a_copy()
  @stage = :going_ahead(alteration)
}

task carry_out_plan {
  run while @is_at_work

  // All that he does is one step for Undo, which a swap has already begun.
  var has_begun = @stage is :going_ahead(_)
  while @commitment is some(left) {
    hand.prepare(left.next)
    hand.use_tool(joins_last_step: has_begun)
    has_begun = true
    @own_change = bench.changes
    if left.moves_left == 1 { break }

    // The view turns to each cut before it's made.
    if @commitment?.next is some(:unpick(panel)) {
      hand.prepare(:unpick(panel))
      await sleep(320ms)
    }

    await sleep(320ms)

    // If this tab has been asleep, he mustn't save over what was sewn in another.
    saving.catch_up()
    if bench.changes != @own_change { return }
  }

  if @stage is :going_ahead(some(alteration)) { bench.hang(alteration.poses) }
  stand_back()
}
