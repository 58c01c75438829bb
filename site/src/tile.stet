// The tiles in New ball and on the shelf. Picking one closes its dialog, so the second half of a
// double click would land on whatever was behind it.

// Where in the window a tile has just been picked.
var spot: (F64, F64)? = none

action cover(x: F64, y: F64) {
  restart if running

  @spot = (x, y)
  await sleep(500ms)
  @spot = none
}

pub view Tile(on.pick, children: view(), ...button) {
  // A large shell takes a while to hang, and that mustn't use up the half second.
  <button
    class="plain tile"
    on.click={
      on.pick()
      cover(event.client_x, event.client_y)
    }
    ...
  >
    children()
  </button>
}

// This takes any click at that spot, and leaves the focus where it is.
pub view Cover() {
  (x, y) = @spot else return

  <div class="cover" style.left="{x}px" style.top="{y}px" on.mousedown.prevent={}></div>
}
