// Paints what the tool in hand is about to do.
import browser
import vectors { vec2 }
import ./canvas { Pen }
import ./corners
import ./geometry { V2 }
import ./leather { Shape }
import ./paint_shell { amber }
import ./patterns { Mark }
import ./scene { Face, Line, Scene, eyelet_place, eyelet_radius, line_from }
import ./shell { Eyelet, Shell, Tip }

const chalk = "rgb(214 240 255 / 0.85)"
const red = "#ff6b57"

fn signal(is_refused: Bool) -> Str {
  if is_refused { red } else { amber }
}

pub fn held_panel(pen: Pen, scene: Scene, face: Face, edge: Size, is_refused: Bool) {
  line = scene.lines[edge]
  pen.save()
  if not line.is_visible { pen.global_composite_operation = :destination_over }

  pen.global_alpha = if is_refused { 0.25 } else { 0.6 }
  paint_shell.hide(pen, face, scene.scale)
  pen.global_alpha = 1
  canvas.line(pen, line.from, line.to, signal(is_refused), 5.0)
  dashed_outline(pen, face, is_refused)
  pen.restore()
}

pub fn dashed_outline(pen: Pen, face: Face, is_refused: Bool) {
  pen.save()
  pen.set_line_dash([7, 7])
  pen.begin_path()
  canvas.add_outline(pen, face.outline)
  canvas.stroke(pen, signal(is_refused), 2.5)
  pen.restore()
}

pub fn pinch(pen: Pen, shell: Shell, scene: Scene, edge: Size, is_refused: Bool) {
  leaving = Eyelet { edge: corners.next_open(shell, edge), tip: :start }
  loose_threads(pen, scene, Eyelet { edge, tip: :finish }, leaving, is_refused)
}

pub fn eyelets(pen: Pen, shell: Shell, scene: Scene, aimed: Eyelet, threaded: Eyelet?) {
  for edge in corners.open_edges(shell) {
    for tip in Tip.all {
      eyelet = Eyelet { edge, tip }
      is_chosen = eyelet == aimed or threaded == eyelet
      at = eyelet_place(scene.lines, eyelet)
      is_under_tag = scene.tags.any(
        tag => (tag.at - at).length() < tag.radius + if tag.is_aimed { 5.0 } else { 0.0 }
      )
      if not is_chosen and (is_under_tag or not scene.lines[edge].is_visible) { continue }

      canvas.disc(pen, at, if is_chosen { eyelet_radius } else { 5.0 }, canvas.ink)
      canvas.disc(
        pen,
        at,
        if is_chosen { 7.0 } else { 3.5 },
        if threaded == eyelet { "white" } else { amber },
      )
    }
  }
}

// The threads of a seam that isn't drawn tight yet. They cross if it has a twist.
pub fn loose_threads(pen: Pen, scene: Scene, from: Eyelet, to: Eyelet, is_refused: Bool) {
  (first, second) = (line_from(scene.lines, from), line_from(scene.lines, to))
  color = signal(is_refused)
  canvas.line(pen, first.from, first.to, color, 5.0)
  canvas.line(pen, second.from, second.to, color, 5.0)

  // The threads sag away from the leather, or they'd be hidden where the edges are in line.
  sag = (scene.lines[from.edge].across() + scene.lines[to.edge].across()) * 0.2
  pen.begin_path()
  for along in [0.33, 0.5, 0.67, 0.84] {
    (start, finish) = (first.at(along), second.at(along))
    bend = start.mix(finish, 0.5) + sag * (finish - start).length()
    pen.move_to(start.x, start.y)
    pen.quadratic_curve_to(bend.x, bend.y, finish.x, finish.y)
  }

  canvas.stroke(pen, color, 1.5)
}

pub fn chalk_marks(pen: Pen, shell: Shell, scene: Scene, marks: Map<Size, Mark>) {
  radius = (scene.scale * 0.17).clamp(10.0, 17.0)
  var taken = List<(Shape, V2)>()
  for edge, mark in marks {
    (line, face) = (scene.lines[edge], scene.faces[shell.edges[edge].panel])
    if not line.is_visible or not face.shows_outside { continue }
    match mark {
      :seam(other) => if other == corners.next_open(shell, edge) {
        chalk_seam(pen, line, scene.lines[other])
      }
      :panel(shape) => {
        at = line.at(0.5) + line.across() * (radius * 2.0)

        // The edges of a notch all take the same panel, which needs only one mark.
        if taken.any(
          ((other, place)) => other == shape and (place - at).length() < scene.scale * 0.8
        ) {
          continue
        }

        taken.push((shape, at))
        chalk_shape(pen, shape, at, radius)
      }
    }
  }
}

// A cross has a dark edge so that it shows on pale leather, and is faint if it's behind some.
pub fn chalk_cross(pen: Pen, strokes: [Line], scale: F64) {
  width = (scale * 0.05).clamp(2.0, 6.0)
  pen.save()
  if not strokes.all(line => line.is_visible) { pen.global_alpha = 0.25 }
  pen.begin_path()
  for line in strokes { canvas.add_line(pen, line.from, line.to) }
  canvas.stroke(pen, canvas.ink, width + 3.0)
  canvas.stroke(pen, "white", width)
  pen.restore()
}

fn chalk_shape(pen: Pen, shape: Shape, center: V2, radius: F64) {
  pen.begin_path()
  canvas.add_outline(pen, List.filled_by(shape.sides, i => {
    center + geometry.flat_corner(shape, i).xy().normalize_or_zero().times(vec2(radius, -radius))
  }))

  pen.fill_style = "rgb(20 60 56 / 0.55)"
  pen.fill()
  canvas.stroke(pen, chalk, 1.5)
  canvas.write(pen, "{shape.sides}", center, radius * 0.85, chalk)
}

fn chalk_seam(pen: Pen, arriving: Line, leaving: Line) {
  pen.save()
  pen.set_line_dash([3, 5])
  for along in [0.4, 0.8] {
    canvas.line(pen, arriving.at(1.0 - along), leaving.at(along), chalk, 1.5)
  }

  pen.restore()
}
