// What the cobbler says, and the buttons for asking him.
import ./cobbler
import ./words

pub view Cobbler() {
  <h2>"Ask the cobbler"</h2>
  <p class="note plan" role="status">
    if cobbler.outlook is some(said) {
      "He would {words.for_counts(said)}."
    } else if cobbler.has_no_answer {
      "He hasn’t got back to you. Ask him again."
    } else {
      "He’s thinking…"
    }
  </p>

  // On a phone these buttons are below the mat, and his work should be seen.
  <div class="pair">
    <button
      disabled={cobbler.work.running}
      on.click={
        Window.scroll_into_view("top")
        cobbler.ask(:hint)
      }
    >
      "Hint"
    </button>
    <button
      on.click={
        Window.scroll_into_view("top")
        if cobbler.work.running { cobbler.work.stop() } else { cobbler.ask(:finish) }
      }
    >
      if cobbler.work.running { "Stop" } else { "Finish it" }
    </button>
  </div>
}
