// The shelf as the browser keeps it: each ball that has been pumped up, and work that was left
// unfinished. Its rules are in keeping.stet.
import storage
import ./keeping { Contents, KeptBall, KeptShell }
import ./wishes { Wish }
import ./work { SavedWork }

live contents = storage.slot("shelf", Contents(), from_text: keeping.from_text)
pub live balls = @contents.value.balls
pub live unfinished = @contents.value.unfinished
pub live is_unsaved = @contents.has_failed

pub fn has_ball(work: SavedWork) -> Bool { @contents.value.has_ball(work) }

pub fn has_granted(wish: Wish) -> Bool { @contents.value.has_granted(wish) }

pub fn keep(work: SavedWork, roundness: Int, paces: F64? = none) {
  @contents.change(it => it.keep(work, roundness, paces: paces))
}

pub fn give_away(ball: KeptBall) { @contents.change(it => it.give_away(ball.id)) }

pub fn set_aside(work: SavedWork) { @contents.change(it => it.set_aside(work)) }

pub fn take_down(work: SavedWork) { @contents.change(it => it.take_down(work)) }

pub fn put_back(shell: KeptShell) { @contents.change(it => it.put_back(shell)) }

// Tries again to save whatever the browser has refused.
pub fn save_again() {
  if @is_unsaved {
    @contents.change(_ => {})
  }
}
