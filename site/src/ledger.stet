// The notes beside the mat, which say how near the shell is to being a ball.
import ./asking { Cobbler, Rounder }
import ./bench
import ./census
import ./check { Check }
import ./corners

live counts = census.of(bench.shell)
live curl = corners.closed(bench.shell).sum(corner => corner.missing)

live guidance = if bench.pattern is none {
  "Gather three or more panels round a corner, then pinch its amber tag to sew it shut."
} else if bench.marks is none {
  "You’ve left the pattern. Undo to go back to it, or carry on with a ball of your own."
} else {
  "The chalk marks show which panel goes on each edge, and which corners to pinch."
}

pub view Ledger() {
  <aside class="ledger" aria-label="Progress">
    <h2>"Is it a ball yet?"</h2>
    <ul class="checks">
      // Every shell is, as `shell.is_one_piece` proves.
      <Check is_met={true}>"One piece"</Check>
      <Check is_met={@counts.open_edges == 0}>
        if @counts.open_edges == 0 {
          "No open edges"
        } else {
          "{@counts.open_edges} edges are still open"
        }
      </Check>
      <Check is_met={@counts.euler_number() == 2}>"This sum has to make 2:"</Check>
    </ul>
    <p class="sum">
      <span><b>"{@counts.corners}"</b><small>"corners"</small></span>
      "−"
      <span><b>"{@counts.seams}"</b><small>"seams"</small></span>
      "+"
      <span><b>"{@counts.panels}"</b><small>"panels"</small></span>
      "="
      <b>"{@counts.euler_number()}"</b>
    </p>
    if @counts.open_edges > 0 {
      <p class="note open-edges">"Open edges aren’t seams yet, so the sum leaves them out."</p>
    }
    <h2>"Curl" <span class="curl">"{@curl}° of 720°"</span></h2>
    <progress aria-label="Curl" max="720" value={min(@curl, 720)}></progress>
    <p class="note">
      "Each tag shows the angle that its corner is missing. Sew the corner shut, and that shortage bends the leather. "
      "Every ball is missing 720° in all, and the roundest spread it thinly."
    </p>
    if not bench.is_ball {
      <h2>"Pattern" <span class="pattern">{bench.pattern?.label else "Your own"}</span></h2>
      <p class="note guidance">{@guidance}</p>
      <Cobbler/>
    } else {
      <Rounder/>
    }
  </aside>
}
