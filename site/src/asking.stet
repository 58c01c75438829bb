// What the cobbler says, and the buttons for asking him.
import ./bench
import ./cobbler
import ./rounding { Alteration }
import ./words

const thinking_words = "He’s thinking…"
const no_answer_words = "He hasn’t got back to you. Ask him again."

pub view Cobbler() {
  <h2>"Ask the cobbler"</h2>
  <p class="note plan" role="status">
    if cobbler.outlook is some(said) {
      "He would {words.for_counts(said)}."
    } else if cobbler.stage is :no_answer {
      {no_answer_words}
    } else {
      {thinking_words}
    }
  </p>

  // On a phone these buttons are below the mat, and his work should be seen.
  <div class="pair">
    <button
      disabled={cobbler.is_at_work}
      on.click={
        Window.scroll_into_view("top")
        cobbler.ask(:hint)
      }
    >
      "Hint"
    </button>
    <button
      disabled={cobbler.stage is :offering(_) | :going_ahead(_)}
      on.click={
        Window.scroll_into_view("top")
        if cobbler.stage is :finishing { cobbler.stand_back() } else { cobbler.ask(:finish) }
      }
    >
      if cobbler.stage is :finishing { "Stop" } else { "Finish it" }
    </button>
  </div>
}

pub view Rounder() {
  <h2>"Ask the cobbler"</h2>
  <p class="note">"He can cut out a lump and sew in something better. He’ll ask before he cuts."</p>
  <button
    class="rounder"
    disabled={cobbler.stage is :seeking_rounder | :offering(_)}
    on.click={
      Window.scroll_into_view("top")
      cobbler.make_it_rounder()
    }
  >
    "Make it rounder"
  </button>
}

// What he says under the mat, and the label of the button that puts an end to it.
live remark: (Text, Text)? = match cobbler.stage {
  :offering(alteration) => ("{terms(alteration)} The crosses show what would go.", "Leave it")
  :going_ahead(_) => ("He’s at work. One Undo will take it all back.", "Stop")
  :seeking_rounder => (thinking_words, "Stop")
  :no_better => ("He says that he can’t better it.", "All right")
  // For a shell that isn't a ball, the ledger says this in place of his plan.
  :no_answer if bench.is_ball => (no_answer_words, "All right")
  :no_answer | :idle | :asked(_) | :finishing => none
}

fn terms(alteration: Alteration?) -> Text {
  counts = words.for_counts(cobbler.outlook else return "")
  match alteration {
    some(it) => "He would {counts}, to take it from {it.before}% to {it.after}% round."
    none => "To finish it, he would {counts}."
  }
}

// This goes under the mat, so that a phone shows it together with his crosses. It takes the focus
// itself, or a second press of Enter would say yes.
pub view Offer() {
  (said, way_out) = @remark else return

  <div
    class="offer"
    role="group"
    aria-label="The cobbler"
    aria-describedby="offer-words"
    tabindex="-1"
    autofocus
    on.keydown.escape={cobbler.stand_back()}
  >
    <p id="offer-words" role="status">{said}</p>
    if cobbler.stage is :offering(_) {
      <button class="act" on.click={cobbler.go_ahead()}>"Go ahead"</button>
    }
    <button autofocus={cobbler.is_at_work} on.click={cobbler.stand_back()}>{way_out}</button>
  </div>
}
