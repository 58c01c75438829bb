import browser
import vectors { vec3 }
import ./camera { Camera }
import ./canvas
import ./drape { Drape }
import ./geometry
import ./paint_shell
import ./scene
import ./shell { Shell }

// A small picture of a shell that doesn't change.
pub view Thumbnail(shell: Shell, hung: Drape) {
  <canvas
    aria-hidden="true"
    on.mount={await canvas.animate(element, frame => paint(frame, shell, hung))}
  ></canvas>
}

fn paint(frame: canvas.Frame, shell: Shell, hung: Drape) {
  if not frame.was_wiped { return }
  turn = geometry.spun(hung.poses[0].turn.inverse(), vec3(-0.3, 0.75, 0.0))
  camera = Camera { turn, zoom: 0.92 }.framing(hung.points(shell), 0.0)
  paint_shell.panels(frame.pen, shell, scene.of(shell, hung, camera, frame.size))
}
