// The earlier and later states of the bench, which Undo and Redo go between. Each tab has its own.
import extra/undo
import ./bench
import ./work { Work }

var steps = undo.History<Work>.new(max_steps: 300)

pub live can_undo = @steps.can_undo()
pub live can_redo = @steps.can_redo()

// Call this just before a change that Undo can take back.
pub fn begin_step() { @steps.record(bench.current) }

// Goes back a step, and returns the work that the caller is to put on the bench.
pub fn step_back() -> Work? {
  var work = bench.current
  if @steps.undo(edit work) { work } else { none }
}

pub fn step_forward() -> Work? {
  var work = bench.current
  if @steps.redo(edit work) { work } else { none }
}
