// What the player is pointing at, by the pointer or by stepping round the rim.
import ./corners
import ./geometry { V2 }
import ./moves
import ./scene { Scene }
import ./shell { Shell }

// A corner is known by the open edge that finishes there.
pub type Aim = edge(Size) | corner(Size)

// An edge that has to be in view for the aim to be.
pub fn Aim.nearby_edge(self) -> Size {
  match self {
    :edge(edge) | :corner(edge) => edge
  }
}

pub fn under_pointer(shell: Shell, scene: Scene, pointer: V2) -> Aim? {
  for tag in scene.tags {
    gap = tag.corner.gap else continue
    if (tag.at - pointer).length() <= tag.radius + 2.0 { return Aim.corner(gap.arriving) }
  }

  Aim.edge(try nearest_open_edge(shell, scene, pointer))
}

fn nearest_open_edge(shell: Shell, scene: Scene, pointer: V2) -> Size? {
  corners.open_edges(shell)
    .filter(
      edge => scene.lines[edge].is_visible and scene.lines[edge].distance_to(pointer) < scene.scale
    )
    .min_by(
      edge => (
        scene.lines[edge].distance_to(pointer)
          + 0.2 * (scene.lines[edge].at(0.5) - pointer).length()
      ).ordered_bits()
    )
}

// The next place along the rim, or with a negative `step` the one before.
pub fn stepped(shell: Shell, aim: Aim?, step: Int) -> Aim? {
  var stops = List<Aim>()
  for edge in corners.open_edges(shell) {
    stops.push(:edge(edge))
    if aim == Aim.corner(edge) or can_pinch(shell, edge) { stops.push(:corner(edge)) }
  }

  current = stops.find_where(stop => aim == stop) else return stops.first()
  stops[(current + step).floor_mod(stops.size)]
}

pub fn can_pinch(shell: Shell, edge: Size) -> Bool {
  moves.try_apply(shell, :pinch(edge)) is not none
}

// Where to carry on: at the tightest corner that the seams from `first_new_seam` on have left open.
pub fn after_sewing(shell: Shell, first_new_seam: Size) -> Aim? {
  touched = shell.seams[first_new_seam..].flat_map(seam => [
    shell.edges[seam.first].from,
    shell.edges[seam.first].to,
  ])
  gap = try corners.on_rim(shell).min_by(it => (not touched.has(it.id), it.missing))?.gap
  Aim.edge(gap.arriving)
}
