// The shelf, which keeps each ball that has been pumped up, and work that was left unfinished.
import icons
import storage
import widgets/dialog
import widgets/toasts
import ./bench
import ./drape { Drape }
import ./icon_button { IconButton }
import ./keeping { Contents, KeptBall, KeptShell }
import ./ledger { Check }
import ./thumbnail { Thumbnail }
import ./tile { Tile }
import ./wishes { Wish }
import ./work { SavedWork, Work }

live contents = storage.slot("shelf", Contents(), from_text: keeping.from_text)
live balls = @contents.value.balls
live unfinished = @contents.value.unfinished
pub live is_unsaved = @contents.has_failed

pub fn keep(work: SavedWork, roundness: Int, paces: F64? = none) {
  @contents.change(it => it.keep(work, roundness, paces: paces))
}

pub fn has_ball(work: SavedWork) -> Bool { @contents.value.has_ball(work) }

pub fn set_aside(work: SavedWork) { @contents.change(it => it.set_aside(work)) }

pub fn take_down(work: SavedWork) { @contents.change(it => it.take_down(work)) }

// Tries again to save whatever the browser has refused.
pub fn save_again() {
  if @is_unsaved {
    @contents.change(_ => {})
  }
}

type Kept = ball(KeptBall) | shell(KeptShell)

// The second half of a double click would land on the next tile, which has slid into its place.
action remove_once(kept: Kept) {
  skip if running

  match kept {
    :ball(ball) => give_away(ball)
    :shell(shell) => throw_away(shell)
  }

  await sleep(500ms)
}

action give_away(ball: KeptBall) {
  overlap if running

  @contents.change(it => it.give_away(ball.id))
  if await toasts.show_with_button("The ball has gone to a good home.", "Get it back") {
    keep(ball.work, ball.roundness, paces: ball.best_paces)
  }
}

action throw_away(shell: KeptShell) {
  overlap if running

  take_down(shell.work)
  if await toasts.show_with_button("The shell has been thrown away.", "Get it back") {
    @contents.change(it => it.put_back(shell))
  }
}

pub view Shelf(on.take_down, on.close) {
  <dialog.Dialog class="wide-dialog" aria-label="Your shelf" on.close={on.close()}>
    <h2>"Your shelf"</h2>
    <p class="note">
      if not @balls.is_empty() {
        "Pick a ball to put it back on the bench."
      } else if @unfinished.is_empty() {
        "There’s nothing here yet. Each ball that you pump up is kept here."
      } else {
        "Each ball that you pump up is kept here."
      }
    </p>
    <div class="gallery" tabindex="-1">
      for ball in @balls.sorted_by(it => -it.roundness) {
        <BallTile ball={ball} on.take_down={on.take_down()}/>
      }
    </div>
    if not @unfinished.is_empty() {
      <h2>"Unfinished"</h2>
      <p class="note">"Pick a shell to carry on with it."</p>
      <div class="gallery" tabindex="-1">
        for shell in @unfinished.sorted_by(it => -it.id) {
          <ShellTile shell={shell} on.take_down={on.take_down()}/>
        }
      </div>
    }
    <Wishes/>
    <footer><button on.click={on.close()}>"Close"</button></footer>
  </dialog.Dialog>
}

view BallTile(ball: KeptBall, on.take_down) {
  live restored = ball.work.restored()

  work = @restored else return

  <div class="kept">
    <Tile
      on.pick={
        bench.take_up(Work { ..work, is_pumped: true })
        on.take_down()
      }
    >
      <Thumbnail shell={work.shell} hung={Drape(work.shell, work.poses)}/>
      <b>"{ball.roundness}% round"</b>
      <small>"{work.shell.panels.size} panels"</small>
      <small>
        if ball.best_paces is some(paces) {
          "Best: {paces.to_fixed(1)} paces"
        } else {
          "Not kicked yet"
        }
      </small>
    </Tile>
    <IconButton label="Give away" icon={icons.x} on.click={remove_once(:ball(ball))}/>
  </div>
}

view ShellTile(shell: KeptShell, on.take_down) {
  live restored = shell.work.restored()

  work = @restored else return

  <div class="unfinished">
    <Tile
      on.pick={
        bench.take_up(work)
        on.take_down()
      }
    >
      <Thumbnail shell={work.shell} hung={Drape(work.shell, work.poses)}/>
      <b>"{work.shell.panels.size} panels"</b>
      if work.pattern is some(pattern) { <small>{pattern.label}</small> }
    </Tile>
    <IconButton label="Throw away" icon={icons.x} on.click={remove_once(:shell(shell))}/>
  </div>
}

pub view Wishes() {
  <h2>"The children’s wishes"</h2>
  <ul class="checks wishes">
    for wish in Wish.all {
      is_granted = @contents.value.has_granted(wish)
      <Check is_met={is_granted}><span><b>{wish.child}</b>": {wish.words}"</span></Check>
    }
  </ul>
}
