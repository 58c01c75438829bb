// Paints what the tool in hand is about to do.
import browser
import ./canvas { Pen }
import ./corners
import ./paint_shell { amber }
import ./scene { Face, Line, Scene }
import ./shell { Shell }

const red = "#ff6b57"

fn signal(is_refused: Bool) -> Str {
  if is_refused { red } else { amber }
}

pub fn held_panel(pen: Pen, scene: Scene, face: Face, edge: Size, is_refused: Bool) {
  line = scene.lines[edge]
  pen.save()
  if not line.is_visible { pen.global_composite_operation = :destination_over }

  pen.global_alpha = if is_refused { 0.25 } else { 0.6 }
  paint_shell.hide(pen, face, scene.scale)
  pen.global_alpha = 1
  canvas.line(pen, line.from, line.to, signal(is_refused), 5.0)
  dashed_outline(pen, face, is_refused)
  pen.restore()
}

pub fn dashed_outline(pen: Pen, face: Face, is_refused: Bool) {
  pen.save()
  pen.set_line_dash([7, 7])
  pen.begin_path()
  canvas.add_outline(pen, face.outline)
  canvas.stroke(pen, signal(is_refused), 2.5)
  pen.restore()
}

pub fn pinch(pen: Pen, shell: Shell, scene: Scene, edge: Size, is_refused: Bool) {
  leaving = scene.lines[corners.next_open(shell, edge)]
  loose_threads(pen, scene.lines[edge].reversed(), leaving, is_refused)
}

// Threads between two edges, from the start of one to the start of the other, and so on along them.
fn loose_threads(pen: Pen, first: Line, second: Line, is_refused: Bool) {
  color = signal(is_refused)
  canvas.line(pen, first.from, first.to, color, 5.0)
  canvas.line(pen, second.from, second.to, color, 5.0)
  for along in [0.3, 0.5, 0.7, 0.9] {
    canvas.line(pen, first.at(along), second.at(along), color, 1.5)
  }
}
