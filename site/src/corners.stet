// The corners of a shell, where its panels meet.
import ./leather { Shape }
import ./shell { Shell }

// The two open edges that meet at a corner on the rim.
pub data Gap { arriving: Size, leaving: Size }

// `edges` are those that start here, in order round the corner. A closed corner has no gap.
pub data Corner { id: Size, missing: Int, edges: List<Size>, gap: Gap? }

pub fn all(shell: Shell) -> List<Corner> { on_rim(shell) + closed(shell) }

pub fn on_rim(shell: Shell) -> List<Corner> { open_edges(shell).map(edge => after(shell, edge)) }

pub fn closed(shell: Shell) -> List<Corner> {
  rim = Set.of(open_edges(shell).map(edge => shell.edges[edge].from))
  var found = List<Corner>()
  for id, edge in shell.edges {
    if edge.from != id or rim.has(id) { continue }
    found.push(Corner { id, missing: shell.missing_at(id), edges: fan(shell, id), gap: none })
  }

  found
}

// The corner at the finish of an open edge.
pub fn after(shell: Shell, arriving: Size) -> Corner {
  id = shell.edges[arriving].to
  edges = fan(shell, shell.edges[arriving].next)
  gap = Gap { arriving, leaving: edges[edges.size - 1] }
  Corner { id, missing: shell.missing_at(id), edges, gap }
}

pub fn Corner.shapes(self, shell: Shell) -> List<Shape> {
  @edges.map(edge => shell.panel_at(edge).shape)
}

// The open edge that follows this one along the rim.
pub fn next_open(shell: Shell, edge: Size) -> Size {
  edges = fan(shell, shell.edges[edge].next)
  edges[edges.size - 1]
}

// The open edges round one opening, in order from `start`.
pub fn opening(shell: Shell, start: Size) -> List<Size> {
  var edges: List<Size> = [start]
  loop {
    next = next_open(shell, edges[edges.size - 1])
    if next == start { return edges }
    edges.push(next)
  }
}

// Every open edge, one opening after another.
pub fn open_edges(shell: Shell) -> List<Size> {
  var edges = List<Size>()
  for edge, _ in shell.edges {
    if shell.is_open(edge) and not edges.has(edge) { edges.extend(opening(shell, edge)) }
  }

  edges
}

// Goes round the corner where `start` begins, from seam to seam, to the rim or all the way.
fn fan(shell: Shell, start: Size) -> List<Size> {
  var edges: List<Size> = [start]
  loop {
    mate = shell.edges[edges[edges.size - 1]].mate else return edges
    next = shell.edges[mate].next
    if next == start { return edges }
    edges.push(next)
  }
}
