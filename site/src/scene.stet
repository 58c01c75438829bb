// A shell as it appears on the canvas. Painting and pointing both go by this, so they agree.
import math { pi }
import vectors { vec2, vec3 }
import ./camera { Camera }
import ./corners { Corner }
import ./drape { Drape }
import ./geometry { Pose, V2, V3 }
import ./leather { Dye }
import ./shell { Eyelet, Shell, angle_sum }

// A panel. `normal` points out of whichever side is toward the viewer.
pub data Face {
  outline: List<V2>,
  middle: V2,
  dye: Dye,
  shows_outside: Bool,
  light: F64,
  nearness: F64,
  center: V3,
  normal: V3,
}

pub data Line { from: V2, to: V2, is_visible: Bool }

// The label that says what a corner is missing. Only an aimed one is ever behind leather, or away
// from the corner that it points to.
pub data Tag {
  corner: Corner,
  at: V2,
  points_to: V2,
  radius: F64,
  nearness: F64,
  is_aimed: Bool,
  is_behind: Bool,
}

data Spot { at: V2, radius: F64 }

// The size of an eyelet that the needle is at.
pub const eyelet_radius = 9.0

// There's a face for each panel and a line for each edge, but a tag only for a corner that's in
// view or aimed at.
pub data Scene { faces: List<Face>, lines: List<Line>, tags: List<Tag>, scale: F64 }

// The `aimed` corners always get their tags, which keep clear of the `needled` eyelets. No tag
// covers the middle of a `crossed` panel.
pub fn of(
  shell: Shell,
  drape: Drape,
  camera: Camera,
  size: V2,
  aimed: [Size] = [],
  needled: [Eyelet] = [],
  crossed: [Size] = [],
) -> Scene {
  claim every edge in shell.edges {
    if aimed.has(edge.from) {
      any tag in result.tags {
        tag.corner.id == edge.from and tag.corner.missing == 360 - angle_sum(shell.edges, edge.from)
      }
    }
  }

  points = drape.points(shell)
  scale = camera.scale(size)
  faces = List.filled_by(shell.panels.size, i => {
    panel = shell.panels[i]
    face(
      points[panel.first_edge..panel.first_edge + panel.shape.sides],
      drape.poses[i],
      panel.dye,
      camera,
      size,
    )
  })

  lines = List.filled_by(shell.edges.size, i => {
    (from, to) = (points[i], points[shell.edges[i].next])
    is_visible = not is_hidden(from.mix(to, 0.5), [shell.edges[i].panel], faces, camera, size)
    Line { from: camera.project(from, size).xy(), to: camera.project(to, size).xy(), is_visible }
  })

  tags = corners.all(shell).map(corner => {
    point = geometry.mean(corner.edges.map(edge => points[edge]))
    own_panels = corner.edges.map(edge => shell.edges[edge].panel)
    seen = camera.project(point, size)
    Tag {
      corner,
      at: seen.xy(),
      points_to: seen.xy(),
      radius: (scale * 0.19).clamp(12.0, 19.0) * if corner.gap is none { 0.75 } else { 1.0 },
      nearness: seen.z,
      is_aimed: aimed.has(corner.id),
      is_behind: is_hidden(point, own_panels, faces, camera, size),
    }
  })

  eyelets = needled.map(eyelet => Spot { at: eyelet_place(lines, eyelet), radius: eyelet_radius })
  crosses = crossed.map(panel => Spot { at: faces[panel].middle, radius: scale * 0.25 })
  Scene { faces, lines, tags: shown(tags, eyelets, crosses, size), scale }
}

spec fn has_tag_for(tags: [Tag], corner: Corner) -> Bool {
  any tag in tags {
    tag.corner.id == corner.id and tag.corner.missing == corner.missing
  }
}

// The aimed tags, and then the others that are in view. Where those would touch each other, it
// keeps the one on the rim, or else the nearer.
fn shown(tags: [Tag], eyelets: [Spot], crosses: [Spot], size: V2) -> List<Tag> {
  claim every tag in tags {
    if tag.is_aimed { has_tag_for(result, tag.corner) }
  }

  var others = tags.filter(tag => not tag.is_aimed and not tag.is_behind)
  others.retain(tag => crosses.all(cross => cross.is_clear_of(tag.spot())))
  others.sort_by(tag => (tag.corner.gap is none, (-tag.nearness).ordered_bits()))
  var kept = spread(tags.filter(tag => tag.is_aimed), eyelets + crosses, size)
  for tag in take others {
    if kept.all(other => other.spot().is_clear_of(tag.spot())) { kept.push(tag) }
  }

  kept
}

// Moves each tag just far enough to be on the canvas, and clear of the others and of what's taken.
fn spread(tags: [Tag], take taken: List<Spot>, size: V2) -> List<Tag> {
  claim every tag in tags { has_tag_for(result, tag.corner) }

  var middle = vec2(0.0, 0.0)
  for tag in tags { middle += tag.at / F64(tags.size) }
  var moved = List<Tag>()
  for tag in tags {
    at = free_place(tag.spot(), tag.at - middle, taken, size)
    taken.push(Spot { at, radius: tag.radius })
    moved.push(Tag { ..tag, at })
  }

  moved
}

// Of the places that are equally near, it takes the one that's most nearly `outward`.
fn free_place(wanted: Spot, outward: V2, taken: [Spot], size: V2) -> V2 {
  start = wanted.within(size)
  for distance in 0..min(size.x, size.y).to_int_clamped(1, 16384) by 2 {
    for turn in [0.0, 0.5, -0.5, 1.0, -1.0, 1.6, -1.6, 2.3, -2.3, pi] {
      angle = outward.y.atan2(outward.x) + turn
      at = start.at + vec2(angle.cos(), angle.sin()) * F64(distance)
      spot = Spot { ..start, at }.within(size)
      if taken.all(other => other.is_clear_of(spot)) { return spot.at }
    }
  }

  // The canvas is only a few tags wide.
  start.at
}

fn Spot.within(self, size: V2) -> Spot {
  margin = vec2(@radius + 1.0, @radius + 1.0)
  Spot { ..self, at: @at.min(size - margin).max(margin) }
}

fn Spot.is_clear_of(self, other: Spot) -> Bool {
  (@at - other.at).length() > @radius + other.radius + 1.0
}

fn Tag.spot(self) -> Spot { Spot { at: @at, radius: @radius } }

// The two strokes of a chalk cross on a panel, which show from either side of it.
pub fn Scene.cross_on(self, panel: Size, pose: Pose, camera: Camera, size: V2) -> List<Line> {
  arm = 0.07 * F64(@faces[panel].outline.size) - 0.05
  is_visible = not is_hidden(pose.at, [panel], @faces, camera, size)
  [vec3(arm, arm, 0.0), vec3(arm, -arm, 0.0)].map(tip => Line {
    from: camera.project(pose.transform_point(tip), size).xy(),
    to: camera.project(pose.transform_point(tip * -1.0), size).xy(),
    is_visible,
  })
}

pub fn face(points: [V3], pose: Pose, dye: Dye, camera: Camera, size: V2) -> Face {
  outward = pose.turn.rotate(geometry.forward)
  shows_outside = outward.dot(camera.eye() - pose.at) > 0.0
  normal = if shows_outside { outward } else { outward * -1.0 }
  middle = camera.project(pose.at, size)
  Face {
    outline: points.map(point => camera.project(point, size).xy()),
    middle: middle.xy(),
    dye,
    shows_outside,
    light: camera.light_on(normal),
    // Where two panels meet at the shell's outline, the one that shows its outside is in front.
    nearness: middle.z + if shows_outside { 0.6 } else { 0.0 },
    center: pose.at,
    normal,
  }
}

// Whether a face is in front of the point, other than those of the panels that it belongs to.
fn is_hidden(point: V3, own_panels: [Size], faces: [Face], camera: Camera, size: V2) -> Bool {
  seen_at = camera.project(point, size).xy()
  for panel, other in faces {
    is_behind = other.normal.dot(point - other.center) < -0.05
    if is_behind and not own_panels.has(panel) and other.covers(seen_at) { return true }
  }

  false
}

pub fn Face.covers(self, point: V2) -> Bool {
  for i, from in @outline {
    side = @outline[(i + 1) % @outline.size] - from
    if side.cross(point - from) * side.cross(@middle - from) < 0.0 { return false }
  }

  true
}

pub fn Tag.label(self) -> Text { "{@corner.missing}°" }

// An eyelet's edge, as a line that starts at the eyelet's tip.
pub fn line_from(lines: [Line], eyelet: Eyelet) -> Line {
  if eyelet.tip == :start { lines[eyelet.edge] } else { lines[eyelet.edge].reversed() }
}

pub fn eyelet_place(lines: [Line], eyelet: Eyelet) -> V2 { line_from(lines, eyelet).at(0.33) }

pub fn Line.at(self, fraction: F64) -> V2 { @from.mix(@to, fraction) }

// The direction that leads off the edge's panel, when that shows its outside.
pub fn Line.across(self) -> V2 { (@to - @from).perpendicular().normalize_or_zero() }

pub fn Line.reversed(self) -> Line { Line { ..self, from: @to, to: @from } }

pub fn Line.distance_to(self, point: V2) -> F64 {
  span = @to - @from
  fraction = (point - @from).dot(span) / max(span.length_squared(), 0.001)
  (point - @at(fraction.clamp(0.0, 1.0))).length()
}

// The panels in the order to paint them.
pub fn Scene.back_to_front(self) -> List<Size> {
  var panels: List<Size> = List.filled_by(@faces.size, i => i)
  panels.sort_by(panel => @faces[panel].nearness.ordered_bits())
  panels
}
