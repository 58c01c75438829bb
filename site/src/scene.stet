// A shell as it appears on the canvas. Painting and pointing both go by this, so they agree.
import ./camera { Camera }
import ./corners { Corner }
import ./drape { Drape }
import ./geometry { Pose, V2, V3 }
import ./leather { Dye }
import ./shell { Shell }

// A panel. `normal` points out of whichever side is toward the viewer.
pub data Face {
  outline: List<V2>,
  middle: V2,
  dye: Dye,
  shows_outside: Bool,
  light: F64,
  nearness: F64,
  center: V3,
  normal: V3,
}

pub data Line { from: V2, to: V2, is_visible: Bool }

// The label that says what a corner is missing.
pub data Tag { corner: Corner, at: V2, radius: F64, nearness: F64 }

// There's a face for each panel and a line for each edge, but a tag only for a corner in view.
pub data Scene { faces: List<Face>, lines: List<Line>, tags: List<Tag>, scale: F64 }

pub fn of(shell: Shell, drape: Drape, camera: Camera, size: V2) -> Scene {
  points = drape.points(shell)
  scale = camera.scale(size)
  faces = List.filled_by(shell.panels.size, i => {
    panel = shell.panels[i]
    face(
      points[panel.first_edge..panel.first_edge + panel.shape.sides],
      drape.poses[i],
      panel.dye,
      camera,
      size,
    )
  })

  lines = List.filled_by(shell.edges.size, i => {
    (from, to) = (points[i], points[shell.edges[i].next])
    is_visible = not is_hidden(from.mix(to, 0.5), [shell.edges[i].panel], faces, camera, size)
    Line { from: camera.project(from, size).xy(), to: camera.project(to, size).xy(), is_visible }
  })

  var tags = List<Tag>()
  for corner in corners.all(shell) {
    point = geometry.mean(corner.edges.map(edge => points[edge]))
    if is_hidden(point, corner.edges.map(edge => shell.edges[edge].panel), faces, camera, size) {
      continue
    }

    radius = (scale * 0.19).clamp(12.0, 19.0) * if corner.gap is none { 0.75 } else { 1.0 }
    seen = camera.project(point, size)
    tags.push(Tag { corner, at: seen.xy(), radius, nearness: seen.z })
  }

  Scene { faces, lines, tags: uncluttered(tags), scale }
}

// Where tags would cover each other, keeps the one on the rim, or else the nearer.
fn uncluttered(take tags: List<Tag>) -> List<Tag> {
  tags.sort_by(tag => (tag.corner.gap is none, (-tag.nearness).ordered_bits()))
  var kept = List<Tag>()
  for tag in take tags {
    if kept.all(other => (other.at - tag.at).length() > 0.8 * (other.radius + tag.radius)) {
      kept.push(tag)
    }
  }

  kept
}

pub fn face(points: [V3], pose: Pose, dye: Dye, camera: Camera, size: V2) -> Face {
  outward = pose.turn.rotate(geometry.forward)
  shows_outside = outward.dot(camera.eye() - pose.at) > 0.0
  normal = if shows_outside { outward } else { outward * -1.0 }
  middle = camera.project(pose.at, size)
  Face {
    outline: points.map(point => camera.project(point, size).xy()),
    middle: middle.xy(),
    dye,
    shows_outside,
    light: camera.light_on(normal),
    // Where two panels meet at the shell's outline, the one that shows its outside is in front.
    nearness: middle.z + if shows_outside { 0.6 } else { 0.0 },
    center: pose.at,
    normal,
  }
}

// Whether a face is in front of the point, other than those of the panels that it belongs to.
fn is_hidden(point: V3, own_panels: [Size], faces: [Face], camera: Camera, size: V2) -> Bool {
  seen_at = camera.project(point, size).xy()
  for panel, other in faces {
    is_behind = other.normal.dot(point - other.center) < -0.05
    if is_behind and not own_panels.has(panel) and other.covers(seen_at) { return true }
  }

  false
}

pub fn Face.covers(self, point: V2) -> Bool {
  for i, from in @outline {
    side = @outline[(i + 1) % @outline.size] - from
    if side.cross(point - from) * side.cross(@middle - from) < 0.0 { return false }
  }

  true
}

pub fn Tag.label(self) -> Text { "{@corner.missing}°" }

pub fn Line.at(self, fraction: F64) -> V2 { @from.mix(@to, fraction) }

// The direction that leads off the edge's panel, when that shows its outside.
pub fn Line.across(self) -> V2 { (@to - @from).perpendicular().normalize_or_zero() }

pub fn Line.reversed(self) -> Line { Line { ..self, from: @to, to: @from } }

pub fn Line.distance_to(self, point: V2) -> F64 {
  span = @to - @from
  fraction = (point - @from).dot(span) / max(span.length_squared(), 0.001)
  (point - @at(fraction.clamp(0.0, 1.0))).length()
}

// The panels in the order to paint them.
pub fn Scene.back_to_front(self) -> List<Size> {
  var panels: List<Size> = List.filled_by(@faces.size, i => i)
  panels.sort_by(panel => @faces[panel].nearness.ordered_bits())
  panels
}
