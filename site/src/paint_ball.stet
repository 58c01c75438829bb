// Paints a ball that has air in it.
import browser
import vectors { vec2, vec3 }
import ./canvas { Pen, shade }
import ./geometry { Turn, V2, V3 }
import ./inflation { Inflated }
import ./lumps { Label, Lumps }
import ./mesh { Facet, Patch }
import ./paint_shell
import ./shell { Panel }

// Where a ball is on the canvas. `radius` is in pixels.
pub data Placing { center: V2, radius: F64, turn: Turn }

// A short piece of a seam.
data Stretch { from: V3, to: V3, is_visible: Bool }

// Gives pixels across and down, and as z how much nearer the point is than the ball's middle.
pub fn Placing.project(self, point: V3) -> V3 {
  turned = @turn.rotate(point) * @radius
  vec3(@center.x + turned.x, @center.y - turned.y, turned.z)
}

// With `shown` lumps, the leather is shaded by those in place of its dyes.
pub fn ball(pen: Pen, ball: Inflated, nodes: [V3], placing: Placing, shown: Lumps? = none) {
  seen = nodes.map(node => placing.project(node))
  scale = ball.edge_length * placing.radius
  light = lamplight(pen, placing)

  var order: List<Size> = List.filled_by(ball.patches.size, i => i)
  order.sort_by(i => seen[ball.patches[i].center].z.ordered_bits())
  for i in order {
    (panel, patch) = (ball.panels[i], ball.patches[i])

    // The canvas's y runs down, which reverses the normals.
    facing = patch.facets.filter(facet => facet.normal(seen).z < 0.0)
    if facing.is_empty() { continue }

    if shown is some(found) {
      for facet in facing { shade_by_height(pen, facet, found, nodes, seen) }
    } else {
      outline(pen, patch, facing, seen)
      leather(pen, panel, seen[patch.center].xy(), scale)
      pen.fill_style = light
      pen.fill()
    }

    border = border_of(patch, facing, seen)
    grooves(pen, border, scale)
    stitches(pen, panel, border, seen[patch.center], scale)
  }
}

// A facet is stroked too, or the mat would show in the cracks between them.
fn shade_by_height(pen: Pen, facet: Facet, found: Lumps, nodes: [V3], seen: [V3]) {
  tips = [facet.a, facet.b, facet.c]
  color = color_at(found.height(tips.sum(node => nodes[node].length()) / 3.0))
  canvas.polygon(pen, tips.map(node => seen[node].xy()), color)
  canvas.stroke(pen, color, 1.0)
}

fn color_at(height: F64) -> Text {
  (red, green, blue) = lumps.color(height)
  "rgb({red} {green} {blue})"
}

// A spot that's behind the ball is fainter, and has a dashed line.
pub fn lump_label(pen: Pen, label: Label) {
  pen.save()
  if label.is_behind {
    pen.global_alpha = 0.6
    pen.set_line_dash([2, 6])
  }

  canvas.line(pen, label.at, label.points_to, canvas.ink, 4.0)
  canvas.line(pen, label.at, label.points_to, "white", 2.0)
  canvas.disc(pen, label.points_to, 5.5, canvas.ink)
  canvas.disc(pen, label.points_to, 4.0, "white")
  pen.restore()

  canvas.disc(
    pen,
    label.at,
    lumps.label_radius + 1.5,
    if label.is_behind { "#8f9690" } else { "white" },
  )
  canvas.disc(pen, label.at, lumps.label_radius - 0.5, color_at(label.height))
  canvas.write(
    pen,
    "{label.percent}%",
    label.at,
    13.0,
    if label.height < 0.5 { "white" } else { canvas.ink },
  )
}

// Makes the pen's path the part of a patch that faces the viewer.
fn outline(pen: Pen, patch: Patch, facing: [Facet], seen: [V3]) {
  pen.begin_path()
  if facing.size == patch.facets.size {
    canvas.add_outline(pen, patch.border.map(node => seen[node].xy()))
  } else {
    for facet in facing {
      canvas.add_outline(pen, [seen[facet.a].xy(), seen[facet.b].xy(), seen[facet.c].xy()])
    }
  }
}

// A panel is darker toward its seams, which makes it look plump.
fn leather(pen: Pen, panel: Panel, middle: V2, scale: F64) {
  radius = scale * geometry.flat_corner(panel.shape, 0).length() * 1.1
  dye = pen.create_radial_gradient(middle.x, middle.y, radius * 0.35, middle.x, middle.y, radius)
  dye.add_color_stop(0, shade(panel.dye, 1.0))
  dye.add_color_stop(1, shade(panel.dye, 0.87))
  pen.fill_style = dye
  pen.fill()
}

fn lamplight(pen: Pen, placing: Placing) -> CanvasGradient {
  gleam = placing.center - vec2(0.35, 0.45) * placing.radius
  light = pen.create_radial_gradient(gleam.x, gleam.y, 0, gleam.x, gleam.y, placing.radius * 1.7)
  light.add_color_stop(0, "rgb(255 250 235 / 0.3)")
  light.add_color_stop(0.35, "rgb(255 250 235 / 0)")
  light.add_color_stop(0.4, "rgb(30 14 8 / 0)")
  light.add_color_stop(1, "rgb(30 14 8 / 0.6)")
  light
}

fn border_of(patch: Patch, facing: [Facet], seen: [V3]) -> List<Stretch> {
  List.filled_by(patch.border.size, i => {
    (from, to) = (patch.border[i], patch.border[(i + 1) % patch.border.size])
    Stretch {
      from: seen[from],
      to: seen[to],
      is_visible: facing.any(facet => facet.b == from and facet.c == to),
    }
  })
}

fn grooves(pen: Pen, border: [Stretch], scale: F64) {
  pen.begin_path()
  for stretch in border {
    if stretch.is_visible { canvas.add_line(pen, stretch.from.xy(), stretch.to.xy()) }
  }

  canvas.stroke(pen, "#3a281c", max(scale * 0.022, 0.8))
}

fn stitches(pen: Pen, panel: Panel, border: [Stretch], middle: V3, scale: F64) {
  gaps = paint_shell.stitches_per_seam + 1
  pen.begin_path()
  for i in 0..panel.shape.sides * gaps {
    place = F64(i * border.size) / F64(panel.shape.sides * gaps)
    stretch = border[place.floor().to_int_clamped(0, border.size - 1)]
    if i % gaps == 0 or not stretch.is_visible { continue }

    on_seam = stretch.from.mix(stretch.to, place - place.floor())
    along = stretch.to - stretch.from
    inward = along.cross(middle - on_seam).cross(along).normalize_or_zero()
    canvas.add_line(pen, on_seam.xy(), (on_seam + inward * (scale * 0.06)).xy())
  }

  canvas.stroke(pen, canvas.thread_for(panel.dye), max(scale * 0.018, 0.5))
}
