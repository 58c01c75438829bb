import widgets/dialog
import widgets/shortcuts
import ./keys

pub view Help(on.close) {
  <dialog.Dialog class="wide-dialog" aria-label="How to sew a ball" on.close={on.close()}>
    <h2 tabindex="-1" autofocus>"How to sew a ball"</h2>
    <ol>
      <li>
        <b>"Add panels. "</b>
        "Pick a scrap, point at an open edge and click. "
        "With a finger, tap once to aim and again to stitch. Drag to look round the shell."
      </li>
      <li>
        <b>"Close corners. "</b>
        "Flat leather has 360° round every point, and each tag shows how much is missing. "
        "Click an amber tag to pinch that gap shut. A gap under 60° is sewn shut for you."
      </li>
      <li>
        <b>"Mind the twist. "</b>
        "The needle joins two open edges so that the eyelets you pick meet. "
        "If that would sew the inside to the outside, try the other eyelet."
      </li>
      <li>
        <b>"Pump it up and kick it. "</b>
        "Many small shortages, evenly spread, make the roundest ball."
      </li>
    </ol>
    <h2>"Keys at the bench"</h2>
    <shortcuts.Sheet commands={keys.commands}/>
    <footer><button on.click={on.close()}>"Close"</button></footer>
  </dialog.Dialog>
}
