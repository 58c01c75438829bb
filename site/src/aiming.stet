// What the player is pointing at, by the pointer or by stepping round the rim.
import ./corners
import ./geometry { V2 }
import ./leather { Scrap }
import ./moves { Move }
import ./patterns { Mark }
import ./scene { Scene }
import ./shell { Eyelet, Shell, Tip }

pub type Tool = scrap | needle | scissors | brush

// A corner is known by the open edge that finishes there, and a panel by its first edge.
pub type Aim = edge(Size) | corner(Size) | eyelet(Eyelet) | panel(Size)

// An edge that has to be in view for the aim to be.
pub fn Aim.nearby_edge(self) -> Size {
  match self {
    :edge(edge) | :corner(edge) | :panel(edge) => edge
    :eyelet(eyelet) => eyelet.edge
  }
}

// Both ends of an edge, the corner that's to be pinched, or every corner of a panel.
pub fn Aim.corners(self, shell: Shell) -> List<Size> {
  edge = shell.edges[@nearby_edge()]
  match self {
    :edge(_) | :eyelet(_) => [edge.to, edge.from]
    :corner(_) => [edge.to]
    :panel(_) => shell.edges.filter(side => side.panel == edge.panel).map(side => side.from)
  }
}

pub fn under_pointer(shell: Shell, scene: Scene, tool: Tool, pointer: V2) -> Aim? {
  match tool {
    :scrap => {
      for tag in scene.tags {
        gap = tag.corner.gap else continue
        if (tag.at - pointer).length() <= tag.radius + 2.0 { return Aim.corner(gap.arriving) }
      }

      Aim.edge(try nearest_open_edge(shell, scene, pointer))
    }
    :needle => {
      edge = try nearest_open_edge(shell, scene, pointer)
      line = scene.lines[edge]
      is_nearer_start = (line.from - pointer).length() < (line.to - pointer).length()
      Aim.eyelet(Eyelet { edge, tip: if is_nearer_start { :start } else { :finish } })
    }
    :scissors | :brush => {
      panel = try scene.back_to_front().last_where(it => scene.faces[it].covers(pointer))
      Aim.panel(shell.panels[panel].first_edge)
    }
  }
}

fn nearest_open_edge(shell: Shell, scene: Scene, pointer: V2) -> Size? {
  var nearest: Size? = none, least = 1.2 * scene.scale
  for edge in corners.open_edges(shell) {
    line = scene.lines[edge]

    // Beyond a corner, its two edges are equally near, so their middles break the tie.
    distance = line.distance_to(pointer) + 0.2 * (line.at(0.5) - pointer).length()
    if line.is_visible and distance < least {
      nearest = edge
      least = distance
    }
  }

  nearest
}

// Everywhere that a tool can be aimed, in the order that stepping takes.
fn stops(shell: Shell, tool: Tool) -> List<Aim> {
  rim = corners.open_edges(shell)
  match tool {
    :scrap => rim.flat_map(edge => [Aim.edge(edge), Aim.corner(edge)])
    :needle => rim.flat_map(edge => Tip.all.map(tip => Aim.eyelet(Eyelet { edge, tip })))
    :scissors | :brush => shell.panels.map(panel => Aim.panel(panel.first_edge))
  }
}

// The next stop, or with a negative `step` the one before. It passes corners that won't close.
pub fn stepped(shell: Shell, tool: Tool, aim: Aim?, step: Int) -> Aim? {
  useful = stops(shell, tool).filter(stop => if stop is :corner(edge) {
    aim == stop or can_pinch(shell, edge)
  } else {
    true
  })

  current = useful.find_where(stop => aim == stop) else return useful.first()
  useful[(current + step).floor_mod(useful.size)]
}

// The tool's stop on that edge, or else its first.
pub fn near(shell: Shell, tool: Tool, edge: Size?) -> Aim? {
  all = stops(shell, tool)
  all.get(all.find_where(stop => edge == stop.nearby_edge()) else 0)
}

pub fn can_pinch(shell: Shell, edge: Size) -> Bool { is_allowed(shell, :pinch(edge)) }

// A stitch that can be made, and that the chalk asks for if possible. It takes the earliest of the
// scraps that will do, and `aimed` if that edge will.
pub fn fitting_stitch(
  shell: Shell,
  marks: Map<Size, Mark>,
  scraps: [Scrap],
  aimed: Size?,
) -> Move? {
  claim if result is some(stitch) { stitch is :add(_, _) and is_allowed(shell, stitch) }
  claim every edge, _ in shell.edges {
    every scrap in scraps {
      if shell.is_open(edge) and is_allowed(shell, :add(edge, scrap)) {
        result is some(stitch)
          and if is_chalked(marks, :add(edge, scrap)) { is_chalked(marks, stitch) }
      }
    }
  }

  rim = corners.open_edges(shell).sorted_by(edge => aimed != edge)
  stitches = scraps.flat_map(scrap => rim.map(edge => Move.add(edge, scrap)))
  prove every edge, _ in shell.edges {
    every scrap in scraps {
      if shell.is_open(edge) {
        any it in stitches { identical(it, Move.add(edge, scrap)) }
      }
    }
  }

  chalked = stitches.first_where(it => is_chalked(marks, it) and is_allowed(shell, it))
  if chalked is none { stitches.first_where(it => is_allowed(shell, it)) } else { chalked }
}

fn is_allowed(shell: Shell, move: Move) -> Bool { moves.try_apply(shell, move) is not none }

fn is_chalked(marks: Map<Size, Mark>, move: Move) -> Bool {
  move is :add(edge, scrap) and marks.get(edge) == Mark.panel(scrap.shape)
}

// Where to carry on: at the tightest corner that the seams from `first_new_seam` on have left open.
pub fn after_sewing(shell: Shell, first_new_seam: Size) -> Size? {
  touched = shell.seams[first_new_seam..].flat_map(seam => [
    shell.edges[seam.first].from,
    shell.edges[seam.first].to,
  ])
  corners.on_rim(shell).min_by(it => (not touched.has(it.id), it.missing))?.gap?.arriving
}
