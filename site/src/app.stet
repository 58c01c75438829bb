import browser
import extra/gestures
import ./camera { Camera }
import ./canvas { Pen }
import ./drape
import ./geometry { V2 }
import ./paint_shell
import ./patterns { Pattern }
import ./scene

var camera = Camera {}
var pointers = gestures.Pointers.new()
var shell = Pattern.football.finished()

live hung = drape.wrapped(@shell)

fn paint(pen: Pen, size: V2) {
  seen = scene.of(@shell, @hung, @camera.framing(@hung.points(@shell), 1.0), size)
  pen.clear_rect(0, 0, size.x, size.y)
  paint_shell.panels(pen, @shell, seen)
  paint_shell.tags(pen, seen)
}

view Page() {
  <main class="workshop light">
    <canvas
      class="mat"
      role="img"
      aria-label="The shell"
      on.mount={await canvas.animate(element, (pen, size, _) => paint(pen, size))}
      on.pointerdown={@pointers.press(event)}
      on.pointermove={
        if @pointers.move(event) is some(motion) { @camera.drag(motion.dx, motion.dy) }
      }
      on.pointerup={@pointers.lift(event)}
      on.pointercancel={@pointers.cancel(event)}
    ></canvas>
  </main>
}
