// The dialog in which a new ball is begun.
import widgets/dialog
import ./drape
import ./hand
import ./leather { Shape }
import ./patterns { Pattern }
import ./swapping
import ./thumbnail { Thumbnail }
import ./tile { Tile }
import ./toolbox { ShapeIcon }

pub view PatternBook(on.begin, on.close) {
  fn begin(shape: Shape, pattern: Pattern?) {
    swapping.begin_ball(shape, pattern)
    on.begin()
  }

  <dialog.Dialog class="wide-dialog" aria-label="Begin a new ball" on.close={on.close()}>
    <h2>"Make it up as you go"</h2>
    <div class="scraps first-scraps">
      for shape in Shape.all {
        <Tile on.pick={begin(shape, none)}>
          <ShapeIcon shape={shape} dye={hand.dyes[Int(shape)]}/>
          "Begin with a {shape.name}"
        </Tile>
      }
    </div>
    <h2>"Or follow a pattern"</h2>
    <div class="gallery">
      for pattern in Pattern.all {
        <PatternTile pattern={pattern} on.pick={begin(pattern.corner()[0], pattern)}/>
      }
    </div>
    <footer>
      <p class="note">"Any unfinished sewing on the mat goes on your shelf."</p>
      <button on.click={on.close()}>"Cancel"</button>
    </footer>
  </dialog.Dialog>
}

view PatternTile(pattern: Pattern, on.pick) {
  live shell = pattern.finished()

  <Tile aria-label={pattern.label} on.pick={on.pick()}>
    <Thumbnail shell={@shell} hung={drape.wrapped(@shell)}/>
    <b>{pattern.label}</b>
    <small>"{@shell.panels.size} panels"</small>
  </Tile>
}
