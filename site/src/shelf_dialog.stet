// The dialog that shows the shelf, in which a tile can be picked or removed.
import icons
import widgets/dialog
import widgets/toasts
import ./drape { Drape }
import ./icon_button { IconButton }
import ./keeping { KeptBall, KeptShell }
import ./shelf
import ./swapping
import ./thumbnail { Thumbnail }
import ./tile { Tile }
import ./wish_list { WishList }
import ./work { Work }

type Kept = ball(KeptBall) | shell(KeptShell)

// A ball on the shelf has been pumped, whatever its save says.
fn Kept.restored(self) -> Work? {
  match self {
    :ball(ball) => ball.work.restored().map(work => Work { ..work, is_pumped: true })
    :shell(shell) => shell.work.restored()
  }
}

// The second half of a double click would land on the next tile, which has slid into its place.
action remove_once(kept: Kept) {
  skip if running

  match kept {
    :ball(ball) => give_away(ball)
    :shell(shell) => throw_away(shell)
  }

  await sleep(500ms)
}

action give_away(ball: KeptBall) {
  overlap if running

  shelf.give_away(ball)
  if await toasts.show_with_button("The ball has gone to a good home.", "Get it back") {
    shelf.keep(ball.work, ball.roundness, paces: ball.best_paces)
  }
}

action throw_away(shell: KeptShell) {
  overlap if running

  shelf.take_down(shell.work)
  if await toasts.show_with_button("The shell has been thrown away.", "Get it back") {
    shelf.put_back(shell)
  }
}

pub view ShelfDialog(on.pick, on.close) {
  <dialog.Dialog class="wide-dialog" aria-label="Your shelf" on.close={on.close()}>
    <h2>"Your shelf"</h2>
    <p class="note">
      if not shelf.balls.is_empty() {
        "Pick a ball to put it back on the bench."
      } else if shelf.unfinished.is_empty() {
        "There’s nothing here yet. Each ball that you pump up is kept here."
      } else {
        "Each ball that you pump up is kept here."
      }
    </p>
    <div class="gallery" tabindex="-1">
      for ball in shelf.balls.sorted_by(it => -it.roundness) {
        <KeptTile kept={:ball(ball)} on.pick={on.pick()}/>
      }
    </div>
    if not shelf.unfinished.is_empty() {
      <h2>"Unfinished"</h2>
      <p class="note">"Pick a shell to carry on with it."</p>
      <div class="gallery" tabindex="-1">
        for shell in shelf.unfinished.sorted_by(it => -it.id) {
          <KeptTile kept={:shell(shell)} on.pick={on.pick()}/>
        }
      </div>
    }
    <WishList/>
    <footer><button on.click={on.close()}>"Close"</button></footer>
  </dialog.Dialog>
}

view KeptTile(kept: Kept, on.pick) {
  live restored = kept.restored()

  work = @restored else return
  panels = "{work.shell.panels.size} panels"

  <div class={if kept is :ball(_) { "kept" } else { "unfinished" }}>
    <Tile
      on.pick={
        swapping.swap_for(work)
        on.pick()
      }
    >
      <Thumbnail shell={work.shell} hung={Drape(work.shell, work.poses)}/>
      if kept is :ball(ball) {
        <b>"{ball.roundness}% round"</b>
        <small>{panels}</small>
        <small>
          if ball.best_paces is some(paces) {
            "Best: {paces.to_fixed(1)} paces"
          } else {
            "Not kicked yet"
          }
        </small>
      } else {
        <b>{panels}</b>
        if work.pattern is some(pattern) { <small>{pattern.label}</small> }
      }
    </Tile>
    <IconButton
      label={if kept is :ball(_) { "Give away" } else { "Throw away" }}
      icon={icons.x}
      on.click={remove_once(kept)}
    />
  </div>
}
