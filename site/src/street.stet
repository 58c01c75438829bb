// The screen on which the children try the ball.
import browser
import vectors { vec3 }
import ./canvas
import ./geometry
import ./inflation { Inflated }
import ./paint_street
import ./rating_card { RatingCard }
import ./rolling { Ending, Roll }
import ./shelf
import ./sound
import ./work { SavedWork }

type Phase = waiting | rolling | at_rest

table verdict(ending: Ending) -> Str {
  :goal  => "Goal! Nobody is going home before dark."
  :wide  => "It got there, but its lumps steered it wide of the cones."
  :short => "It wobbled to a stop short of the goal. A rounder ball rolls farther."
}

pub view Street(ball: Inflated, work: SavedWork, on.back) {
  var roll = fresh_roll(ball)
  var phase = Phase.waiting
  var seconds = 0.0

  live roundness = inflation.roundness(ball.nodes)
  live has_scored = @roll.has_scored_at(@seconds)

  fn kick() {
    if @phase != :waiting { @roll = fresh_roll(ball) }
    @seconds = 0.0
    @phase = :rolling

    // The roll is already worked out, and the player may not stay to see it end.
    shelf.keep(work, @roundness, paces: @roll.paces_at(@roll.seconds()))
    sound.play(:kick)
  }

  task cheer {
    run while @has_scored

    sound.play(:cheer)
  }

  fn show_frame(frame: canvas.Frame) {
    if @phase == :rolling {
      @seconds += frame.seconds
      if @seconds >= @roll.seconds() { @phase = :at_rest }
    } else if not frame.was_wiped {
      return
    }

    paint_street.street(frame.pen, frame.size, ball, @roll, @seconds)
  }

  <main class="outing">
    <section class="stage street" aria-label="Street">
      <p class="advice" role="status">
        match @phase {
          :waiting => "The goal is between the cones, {rolling.paces_to_goal} paces away."
          :rolling if not @has_scored => "There it goes…"
          else => "{verdict(@roll.ending())}"
        }
      </p>
      <canvas
        role="img"
        aria-label="The ball in the street"
        on.mount={await canvas.animate(element, frame => show_frame(frame))}
      ></canvas>
      <div class="controls centered">
        <button class="act" autofocus on.click={kick()}>
          if @phase == :waiting { "Kick" } else { "Kick again" }
        </button>
      </div>
    </section>
    <aside class="ledger" aria-label="Results">
      <h2>"Distance"</h2>
      <p class="figure">
        <span class="paces">{@roll.paces_at(@seconds).to_fixed(1)}</span><small>" paces"</small>
      </p>
      <h2>"Wobble"</h2>
      <p class="figure wobble">"{@roll.wobble_at(@seconds)}%"</p>
      <p class="note">
        "That’s how far the ball’s middle rises and falls, against its radius. The yellow line traces it."
      </p>
      <RatingCard roundness={@roundness} is_final={true}/>
      <button class="quiet" on.click={on.back()}>"Back to the bench"</button>
    </aside>
  </main>
}

// Every kick is the same, but the ball is put down any way up.
fn fresh_roll(ball: Inflated) -> Roll {
  tilt = vec3(F64(Random.below(628)), F64(Random.below(628)), F64(Random.below(628))) / 100.0
  rolling.kick(ball.nodes, geometry.spun(geometry.no_turn, tilt))
}
