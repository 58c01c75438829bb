// Keeps the bench in the browser. Only one is kept, so each tab follows what the others save.
import storage
import ./bench
import ./hand
import ./history
import ./shelf
import ./work { SavedWork, Work }

live saved = storage.slot(
  "bench",
  SavedWork {},
  from_text: work.from_text,
  on.outside_change: follow_other_tab(),
)

// This runs before the page is first drawn. It has to stay above the tasks that save.
task open_saved_work {
  if saved_work() is some(work) { bench.replace_work(work) }
  hand.aim_at_first_edge()
}

task save_changes {
  restart on bench.shell, bench.pattern, bench.is_pumped, shelf.is_unsaved

  save()
}

task save_settled_poses {
  run while bench.is_still

  settled = bench.current.saved()
  @saved.change(it => if it.is_same_but_for_pattern(settled) { it.poses = settled.poses })
}

// A tab that has only caught up saves nothing, as the other tab may have moved on since.
pub fn save() {
  if is_saved() { return }

  // Until the shelf is saved, the bench's save may be the only copy of a shell that was set aside.
  shelf.save_again()
  if not shelf.is_unsaved { @saved.set(bench.current.saved()) }
}

// Whether a reload would find the work that's on the bench.
pub fn is_safe() -> Bool { is_saved() and not @saved.has_failed }

fn is_saved() -> Bool {
  is_saved_but_for_pumping() and @saved.value.is_pumped == bench.is_pumped
}

// The id has to match too. A swap for a shell that's just the same is still a step for Undo.
fn is_saved_but_for_pumping() -> Bool {
  @saved.value.id == bench.current.id and @saved.value.is_same_shell(bench.current.saved())
}

// If a save is too old to say whether its ball was pumped, the shelf can tell.
fn saved_work() -> Work? {
  work = try @saved.value.restored()
  Work { ..work, is_pumped: @saved.value.is_pumped else shelf.has_ball(@saved.value) }
}

// A tab that was asleep may have missed another's sewing, which is what has to be kept.
pub fn catch_up() { @saved.read_again() }

// The other tab has already seen to the shelf.
fn follow_other_tab() {
  if is_saved() { return }
  work = saved_work() else return
  if is_saved_but_for_pumping() {
    bench.set_pumped(work.is_pumped)
  } else {
    history.begin_step()
    bench.replace_work(work)
    hand.aim_afresh()
  }
}
