// Paints what the tool in hand is about to do.
import browser
import vectors { vec2 }
import ./canvas { Pen }
import ./corners
import ./geometry { V2 }
import ./leather { Shape }
import ./paint_shell { amber }
import ./patterns { Mark }
import ./scene { Face, Line, Scene }
import ./shell { Shell }

const chalk = "rgb(214 240 255 / 0.85)"
const red = "#ff6b57"

fn signal(is_refused: Bool) -> Str {
  if is_refused { red } else { amber }
}

pub fn held_panel(pen: Pen, scene: Scene, face: Face, edge: Size, is_refused: Bool) {
  line = scene.lines[edge]
  pen.save()
  if not line.is_visible { pen.global_composite_operation = :destination_over }

  pen.global_alpha = if is_refused { 0.25 } else { 0.6 }
  paint_shell.hide(pen, face, scene.scale)
  pen.global_alpha = 1
  canvas.line(pen, line.from, line.to, signal(is_refused), 5.0)
  dashed_outline(pen, face, is_refused)
  pen.restore()
}

pub fn dashed_outline(pen: Pen, face: Face, is_refused: Bool) {
  pen.save()
  pen.set_line_dash([7, 7])
  pen.begin_path()
  canvas.add_outline(pen, face.outline)
  canvas.stroke(pen, signal(is_refused), 2.5)
  pen.restore()
}

pub fn pinch(pen: Pen, shell: Shell, scene: Scene, edge: Size, is_refused: Bool) {
  leaving = scene.lines[corners.next_open(shell, edge)]
  loose_threads(pen, scene.lines[edge].reversed(), leaving, is_refused)
}

// Threads between two edges, from the start of one to the start of the other, and so on along them.
fn loose_threads(pen: Pen, first: Line, second: Line, is_refused: Bool) {
  color = signal(is_refused)
  canvas.line(pen, first.from, first.to, color, 5.0)
  canvas.line(pen, second.from, second.to, color, 5.0)
  for along in [0.3, 0.5, 0.7, 0.9] {
    canvas.line(pen, first.at(along), second.at(along), color, 1.5)
  }
}

pub fn chalk_marks(pen: Pen, shell: Shell, scene: Scene, marks: Map<Size, Mark>) {
  radius = (scene.scale * 0.17).clamp(10.0, 17.0)
  var taken = List<V2>()
  for edge, mark in marks {
    (line, face) = (scene.lines[edge], scene.faces[shell.edges[edge].panel])
    if not line.is_visible or not face.shows_outside { continue }
    match mark {
      :seam(other) => if other == corners.next_open(shell, edge) {
        chalk_seam(pen, line, scene.lines[other])
      }
      :panel(shape) => {
        at = line.at(0.5) + (line.at(0.5) - face.middle).normalize_or_zero() * (radius * 2.0)
        if taken.any(other => (other - at).length() < radius * 3.5) { continue }
        taken.push(at)
        chalk_shape(pen, shape, at, radius)
      }
    }
  }
}

fn chalk_shape(pen: Pen, shape: Shape, center: V2, radius: F64) {
  pen.begin_path()
  canvas.add_outline(pen, List.filled_by(shape.sides, i => {
    center + geometry.flat_corner(shape, i).xy().normalize_or_zero().times(vec2(radius, -radius))
  }))

  pen.fill_style = "rgb(20 60 56 / 0.55)"
  pen.fill()
  canvas.stroke(pen, chalk, 1.5)
  canvas.write(pen, "{shape.sides}", center, radius * 0.85, chalk)
}

fn chalk_seam(pen: Pen, arriving: Line, leaving: Line) {
  pen.save()
  pen.set_line_dash([3, 5])
  for along in [0.4, 0.8] {
    canvas.line(pen, arriving.at(1.0 - along), leaving.at(along), chalk, 1.5)
  }

  pen.restore()
}
