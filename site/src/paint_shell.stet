// Paints a shell that's being sewn.
import browser
import math { pi, tau }
import vectors { vec2 }
import ./canvas { Pen, shade }
import ./leather { Dye, full_turn }
import ./scene { Face, Line, Scene, Tag }
import ./shell { Shell }

pub const amber = "#ffc247"

pub const stitches_per_seam = 5

pub fn panels(pen: Pen, shell: Shell, scene: Scene) {
  shadow(pen, scene)
  for index in scene.back_to_front() {
    (panel, face) = (shell.panels[index], scene.faces[index])
    hide(pen, face, scene.scale)
    pen.begin_path()
    for edge in panel.first_edge..panel.first_edge + panel.shape.sides {
      mate = shell.edges[edge].mate else continue
      add_stitches(pen, face, scene.lines[edge], scene.lines[mate])
    }

    thread = if face.shows_outside { canvas.thread_for(face.dye) } else { "#8d7355" }
    canvas.stroke(pen, thread, max(scene.scale * 0.022, 0.8))
  }
}

fn shadow(pen: Pen, scene: Scene) {
  offset = vec2(0.1, 0.16) * scene.scale
  pen.begin_path()
  for face in scene.faces {
    // Outlines that wound opposite ways would cancel where they overlap.
    outline = face.outline.map(point => point + offset)
    canvas.add_outline(pen, if face.shows_outside { outline } else { outline.reversed() })
  }

  pen.fill_style = "rgb(0 0 0 / 0.2)"
  pen.fill()
}

// One piece of leather. The dye is only on its outside, and the inside is dark suede.
pub fn hide(pen: Pen, face: Face, scale: F64) {
  brightness = if face.shows_outside { 0.52 + 0.46 * face.light } else { 0.25 + 0.32 * face.light }
  dye = if face.shows_outside { face.dye } else { Dye.tan }
  (x, y) = (face.middle.x, face.middle.y)
  radius = scale * 0.2 * F64(face.outline.size)
  gloss = pen.create_radial_gradient(x - radius * 0.2, y - radius * 0.25, 0, x, y, radius)
  gloss.add_color_stop(0, shade(dye, brightness * 1.03))
  gloss.add_color_stop(1, shade(dye, brightness * 0.9))
  pen.begin_path()
  canvas.add_outline(pen, face.outline)
  pen.fill_style = gloss
  pen.fill()
  canvas.stroke(pen, shade(dye, 0.25), max(scale * 0.022, 0.8))
}

// Each thread runs from a hole to the mate's edge, so it's seen to draw a gap shut.
fn add_stitches(pen: Pen, face: Face, edge: Line, mate: Line) {
  inset = 0.55 / F64(face.outline.size - 1)
  for i in 0..stitches_per_seam {
    along = F64(i + 1) / F64(stitches_per_seam + 1)
    canvas.add_line(
      pen,
      edge.at(along) + (face.middle - edge.at(0.5)) * inset,
      mate.at(1.0 - along),
    )
  }
}

// `pinchable` has the edges that finish at a corner that can be sewn shut.
pub fn tags(pen: Pen, scene: Scene, pinchable: [Size]) {
  for tag in scene.tags {
    if (tag.points_to - tag.at).length() > tag.radius { leader(pen, tag) }
  }

  for tag in scene.tags {
    // A faint tag has a plain backing, or the stitches would show through its digits.
    if tag.is_behind {
      canvas.disc(pen, tag.at, tag.radius, "rgb(150 155 148 / 0.9)")
      pen.global_alpha = 0.68
    }

    if tag.corner.gap is some(gap) {
      open_tag(pen, tag, pinchable.has(gap.arriving))
    } else {
      closed_tag(pen, tag)
    }

    pen.global_alpha = 1
  }
}

// The line to its corner, from a tag that has had to move aside.
fn leader(pen: Pen, tag: Tag) {
  start = tag.at + (tag.points_to - tag.at).normalize_or_zero() * tag.radius
  canvas.line(pen, start, tag.points_to, canvas.ink, 3.0)
  canvas.line(pen, start, tag.points_to, canvas.thread, 1.2)
}

fn closed_tag(pen: Pen, tag: Tag) {
  canvas.disc(pen, tag.at, tag.radius, "rgb(43 29 20 / 0.82)")
  canvas.write(pen, tag.label(), tag.at, tag.radius * 0.88, canvas.thread)
}

// The ring is the leather round the corner, so the break in it is the missing angle.
fn open_tag(pen: Pen, tag: Tag, can_pinch: Bool) {
  half_gap = pi * F64(tag.corner.missing) / F64(full_turn)
  canvas.disc(pen, tag.at, tag.radius, if can_pinch { amber } else { "#fbf4e4" })
  pen.begin_path()
  pen.arc(tag.at.x, tag.at.y, tag.radius - 1.0, half_gap - pi / 2.0, tau - half_gap - pi / 2.0)
  canvas.stroke(pen, "#a3481f", 3.0)
  canvas.write(pen, tag.label(), tag.at, tag.radius * 0.72, canvas.ink)
}
