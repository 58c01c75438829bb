import widgets/dialog
import widgets/shortcuts
import ./keys

pub view Help(on.close) {
  <dialog.Dialog class="wide-dialog" aria-label="How to sew a ball" on.close={on.close()}>
    <h2 tabindex="-1" autofocus>"How to sew a ball"</h2>
    <ol>
      <li>
        <b>"Add panels. "</b>
        "Pick a scrap, point at an open edge and click. "
        "With a finger, tap once to aim and again to stitch. Drag to look round the shell."
      </li>
      <li>
        <b>"Close corners. "</b>
        "Flat leather has 360° round every point, and each tag shows how much is missing. "
        "Click an amber tag to pinch that gap shut. A gap under 60° is sewn shut for you."
      </li>
      <li>
        <b>"Mind the twist. "</b>
        "The needle joins two open edges so that the eyelets you pick meet. "
        "If that would sew the inside to the outside, try the other eyelet."
      </li>
      <li>
        <b>"Ask the cobbler. "</b>
        "He can finish any shell, and says how many panels he would cut out and add. "
        "Hint aims his next move, and Finish it has him make them all. "
        "Before he cuts, he chalks a cross on each panel that would go, and waits for Go ahead or Leave it. "
        "The shelf keeps the shell as it was, and one Undo brings it back. "
        "Stop, or a move of your own, leaves the work where he has got to."
      </li>
      <li>
        <b>"Pump it up and kick it. "</b>
        "Many small shortages, evenly spread, make the roundest ball. "
        "Once it’s tight, Show the lumps shades it from dark blue at its flattest spot to yellow on its highest bump."
      </li>
      <li>
        <b>"Make it rounder. "</b>
        "Back at the bench, the cobbler will offer to cut out up to a third of a ball, and sew in something better. "
        "Pump the altered ball to rate it, and ask him again if you like."
      </li>
      <li>
        <b>"Send it to a friend. "</b>
        "Share gives a link to the shell on the bench, finished or not, with its dyes and its pattern. "
        "Whoever opens it finds that shell on their own bench, and their unfinished sewing on the shelf. "
        "A ball arrives unpumped, and later sewing doesn’t change the link."
      </li>
    </ol>
    <h2>"Keys at the bench"</h2>
    <shortcuts.Sheet commands={keys.commands}/>
    <p class="note">
      "When the cobbler makes an offer, Tab leads to his buttons, and Escape leaves it."
    </p>
    <footer><button on.click={on.close()}>"Close"</button></footer>
  </dialog.Dialog>
}
