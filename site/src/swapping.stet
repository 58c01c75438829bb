// Changing the work on the bench for another without losing either, and Undo, which may do that
// too.
import ./bench
import ./hand
import ./history
import ./leather { Shape }
import ./patterns { Pattern }
import ./saving
import ./shelf
import ./shell { Shell }
import ./work { Work }

pub fn begin_ball(first: Shape, pattern: Pattern?) {
  hand.pick_shape(first)
  swap_for(Work { shell: Shell(hand.scrap), poses: [], pattern })
}

pub fn swap_for(take work: Work) {
  saving.catch_up()
  swap_for_a_copy()
  bring_in(Work { ..work, id: bench.current.id })
  hand.offer_a_stitch()
}

// Every new swap begins with this, and the cobbler cuts up the copy. It takes nothing off the
// shelf.
pub fn swap_for_a_copy() {
  history.begin_step()
  shelve_if_unfinished()
  bench.give_new_id()
}

pub fn undo() { retrace(history.step_back() else return) }

pub fn redo() { retrace(history.step_forward() else return) }

// Only a swap changes the id, in whichever tab it was made.
fn retrace(take work: Work) {
  if work.id == bench.current.id {
    bench.replace_work(work)
    hand.aim_afresh()
  } else {
    shelve_if_unfinished()
    bring_in(work)
  }
}

fn shelve_if_unfinished() {
  leaving = bench.current.saved()
  if leaving.is_unfinished() { shelf.set_aside(leaving) }
}

// Each shell is saved in its new place before it leaves its old one, since any save may fail.
fn bring_in(take work: Work) {
  arriving = work.saved()
  bench.replace_work(work)
  hand.aim_afresh()
  saving.save()
  if arriving.is_unfinished() and saving.is_safe() { shelf.take_down(arriving) }
}
