// What the cobbler says, and the buttons for asking him.
import ./cobbler { Dealing }
import ./words

live is_finishing = cobbler.work.running and cobbler.dealing is none

pub view Cobbler() {
  <h2>"Ask the cobbler"</h2>
  <p class="note plan" role="status">
    if cobbler.outlook is some(said) {
      "He would {words.for_counts(said)}."
    } else if cobbler.has_no_answer {
      "He hasn’t got back to you. Ask him again."
    } else {
      "He’s thinking…"
    }
  </p>

  // On a phone these buttons are below the mat, and his work should be seen.
  <div class="pair">
    <button
      disabled={cobbler.work.running}
      on.click={
        Window.scroll_into_view("top")
        cobbler.ask(:hint)
      }
    >
      "Hint"
    </button>
    <button
      disabled={cobbler.dealing is not none}
      on.click={
        Window.scroll_into_view("top")
        if @is_finishing { cobbler.stand_back() } else { cobbler.ask(:finish) }
      }
    >
      if @is_finishing { "Stop" } else { "Finish it" }
    </button>
  </div>
}

pub view Rounder() {
  <h2>"Ask the cobbler"</h2>
  <p class="note">"He can cut out a lump and sew in something better. He’ll ask before he cuts."</p>
  <button
    class="rounder"
    disabled={cobbler.dealing is some(:thinking | :offered)}
    on.click={
      Window.scroll_into_view("top")
      cobbler.make_it_rounder()
    }
  >
    "Make it rounder"
  </button>
}

live terms = match (cobbler.outlook, cobbler.gain) {
  (some(said), some((before, after))) =>
    "He would {words.for_counts(said)}, to take it from {before}% to {after}% round."
  (some(said), none) => "To finish it, he would {words.for_counts(said)}."
  else => ""
}

table way_out(dealing: Dealing) -> Str {
  :offered                  => "Leave it"
  :at_work or :thinking     => "Stop"
  :no_better or :unanswered => "All right"
}

// This goes under the mat, so that a phone shows it together with his crosses. It takes the focus
// itself, or a second press of Enter would say yes.
pub view Offer(dealing: Dealing) {
  <div
    class="offer"
    role="group"
    aria-label="The cobbler"
    aria-describedby="offer-words"
    tabindex="-1"
    autofocus
    on.keydown.escape={cobbler.stand_back()}
  >
    <p id="offer-words" role="status">
      match dealing {
        :offered => "{@terms} The crosses show what would go."
        :at_work => "He’s at work. One Undo will take it all back."
        :thinking => "He’s thinking…"
        :no_better => "He says that he can’t better it."
        :unanswered => "He hasn’t got back to you. Ask him again."
      }
    </p>
    if dealing == :offered {
      <button class="act" on.click={cobbler.go_ahead()}>"Go ahead"</button>
    }
    <button autofocus={dealing == :at_work} on.click={cobbler.stand_back()}>
      {way_out(dealing)}
    </button>
  </div>
}
