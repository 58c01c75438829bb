// The screen on which a ball is pumped up and rated.
import browser
import math
import vectors { vec2, vec3 }
import extra/gestures
import widgets/shortcuts
import ./bench
import ./camera
import ./canvas { Pen }
import ./geometry { V2, spun }
import ./inflation { Inflated }
import ./keys
import ./lumps
import ./paint_ball { Placing }
import ./rating_card { RatingCard }
import ./shelf
import ./sound
import ./wish_list { WishList }
import ./work { SavedWork }

const strokes_needed = 4

pub view Pump(ball: Inflated, work: SavedWork, on.roll, on.back) {
  var strokes = 0

  // This catches up with `strokes`, and its fraction is how far the handle is through a stroke.
  var strokes_shown = 0.0
  var turn = spun(geometry.no_turn, vec3(0.4, 0.5, 0.0))
  var pointers = gestures.Pointers.new()
  var listener = shortcuts.Listener()
  var shows_lumps = false

  live nodes = ball.nodes_at(@strokes_shown / F64(strokes_needed))
  live roundness = inflation.roundness(@nodes)
  live is_full = @strokes_shown == F64(strokes_needed)
  live shown_lumps = if @shows_lumps { some(lumps.of(ball.nodes)) } else { none }

  fn stroke() {
    if @strokes == strokes_needed { return }
    @strokes += 1
    if @strokes == strokes_needed {
      shelf.keep(work, inflation.roundness(ball.nodes))
      bench.note_pumped(work)
    }

    sound.play(:puff)
  }

  fn drag(by: V2) { @turn = camera.dragged(@turn, by.x, by.y) }

  fn show_frame(frame: canvas.Frame) {
    @strokes_shown = min(@strokes_shown + 2.5 * frame.seconds, F64(@strokes))
    if @pointers.count() == 0 and not canvas.prefers_stillness() {
      @turn = spun(@turn, vec3(0.1, 0.45, 0.0) * frame.seconds)
    }

    radius = min(frame.size.x * 0.33, frame.size.y * 0.42) / ball.reach()
    placing = Placing { center: frame.size.times(vec2(0.62, 0.48)), radius, turn: @turn }
    frame.pen.clear_rect(0, 0, frame.size.x, frame.size.y)
    paint_pump(frame.pen, placing.center, radius * ball.reach(), @strokes_shown)
    paint_ball.ball(frame.pen, ball, @nodes, placing, shown: @shown_lumps)
    found = @shown_lumps else return
    for label in found.labels(
      placing.project(found.bump),
      placing.project(found.flat),
      frame.size,
    ) {
      paint_ball.lump_label(frame.pen, label)
    }
  }

  <main
    class="outing"
    on.keydown={if @listener.press(event, keys.drags) is some(:drag(by)) { drag(by) }}
  >
    <section class="stage" aria-label="Pump">
      <p class="advice" role="status">
        if @shown_lumps is some(found) {
          <LumpKey roundness={found.roundness}/>
        } else if @is_full {
          "It’s as tight as a drum. Drag it to look it over."
        } else {
          "Pump until the leather is tight: {@strokes} of {strokes_needed} strokes."
        }
      </p>
      <canvas
        class="mat"
        role="img"
        aria-label="The ball on the pump"
        on.mount={await canvas.animate(element, frame => show_frame(frame))}
        on.pointerdown={if event.button == 0 { @pointers.press(event) }}
        on.pointermove={
          if @pointers.move(event) is some(motion) { drag(vec2(motion.dx, motion.dy)) }
        }
        on.pointerup={if @pointers.lift(event) { stroke() }}
        on.pointercancel={@pointers.cancel(event)}
      ></canvas>
      <div class="controls centered">
        <button class="act" autofocus on.click={if @is_full { on.roll() } else { stroke() }}>
          if @is_full { "Take it to the street" } else { "Pump" }
        </button>
        if @is_full {
          <label class="lump-switch">
            <input type="checkbox" role="switch" checked={edit @shows_lumps}/>
            "Show the lumps"
          </label>
        }
      </div>
    </section>
    <aside class="ledger" aria-label="Rating">
      <RatingCard roundness={@roundness} is_final={@is_full}/>
      <WishList/>
      <button class="quiet" on.click={on.back()}>"Back to the bench"</button>
    </aside>
  </main>
}

view LumpKey(roundness: Int) {
  <span class="lump-key">
    <span><b>"{roundness}%"</b>" flattest spot"</span>
    <span class="shades" role="img" aria-label="From dark blue to pale yellow">
      for step in 0..=8 {
        (red, green, blue) = lumps.color(F64(step) / 8.0)
        <span style.background-color="rgb({red} {green} {blue})"></span>
      }
    </span>
    <span><b>"100%"</b>" highest bump"</span>
  </span>
}

// The drawing's unit is the ball's reach, and its origin is the ball's center.
fn paint_pump(pen: Pen, center: V2, unit: F64, strokes: F64) {
  pen.save()
  pen.translate(center.x, center.y)
  pen.scale(unit, unit)
  canvas.oval(pen, vec2(0.05, 1.04), 0.75, 0.1, "rgb(0 0 0 / 0.22)")

  pen.begin_path()
  pen.move_to(-1.45, 0.9)
  pen.bezier_curve_to(-0.8, 1.3, -1.3, 0.2, 0, 0)
  canvas.stroke(pen, "#1f2326", 0.04)

  handle = -0.62 + 0.6 * (strokes * math.pi).sin().abs()
  canvas.line(pen, vec2(-1.45, handle), vec2(-1.45, 0.5), "#cfd4d6", 0.035)
  canvas.line(pen, vec2(-1.68, handle), vec2(-1.22, handle), "#c4864a", 0.09)
  canvas.line(pen, vec2(-1.45, 0.14), vec2(-1.45, 0.96), "#c44834", 0.15)
  canvas.line(pen, vec2(-1.48, 0.2), vec2(-1.48, 0.88), "#e58a76", 0.025)
  canvas.line(pen, vec2(-1.51, 0.09), vec2(-1.39, 0.09), "#e8b43a", 0.07)
  canvas.line(pen, vec2(-1.68, 1.03), vec2(-1.22, 1.03), "#1f2326", 0.06)
  pen.restore()
}
