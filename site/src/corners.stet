// The corners of a shell, where its panels meet.
import ./leather { Shape }
import ./shell { Shell, angle_sum }

// The two open edges that meet at a corner on the rim.
pub data Gap { arriving: Size, leaving: Size }

// `edges` are those that start here, in order round the corner. A closed corner has no gap.
pub data Corner { id: Size, missing: Int, edges: List<Size>, gap: Gap? }

// A corner's number is its own missing angle, and its edges and its gap really are at that corner.
pub spec fn Corner.is_true_of(self, shell: Shell) -> Bool {
  @missing == 360 - angle_sum(shell.edges, @id)
    and (every edge in @edges { edge < shell.edges.size and shell.edges[edge].from == @id })
    and if @gap is some(gap) {
      is_gap(shell, gap.arriving, gap.leaving) and shell.edges[gap.arriving].to == @id
    }
}

pub spec fn is_gap(shell: Shell, arriving: Size, leaving: Size) -> Bool {
  shell.is_open(arriving)
    and shell.is_open(leaving)
    and shell.edges[arriving].to == shell.edges[leaving].from
}

// No corner is left out. That none is here twice, and that each has all its edges, is only tested.
pub fn all(shell: Shell) -> List<Corner> {
  claim every corner in result { corner.is_true_of(shell) }
  claim every edge in shell.edges {
    any corner in result { corner.id == edge.from }
  }

  on_rim(shell) + closed(shell)
}

pub fn on_rim(shell: Shell) -> List<Corner> {
  claim every corner in result { corner.is_true_of(shell) and corner.gap is not none }
  claim every edge in shell.edges {
    if edge.mate is none {
      any corner in result { corner.id == edge.to }
    }
  }

  open_edges(shell).map(edge => after(shell, edge))
}

pub fn closed(shell: Shell) -> List<Corner> {
  claim every corner in result { corner.is_true_of(shell) }
  claim every id, edge in shell.edges {
    if edge.from == id {
      (any open in shell.edges { open.mate is none and open.to == id })
        or any corner in result { corner.id == id }
    }
  }

  rim = Set.of(open_edges(shell).map(edge => shell.edges[edge].to))
  var found = List<Corner>()
  for id, edge in shell.edges {
    if edge.from != id or rim.has(id) { continue }
    found.push(Corner { id, missing: shell.missing_at(id), edges: fan(shell, id), gap: none })
  }

  found
}

// The corner at the finish of an open edge.
pub fn after(shell: Shell, arriving: Size) -> Corner {
  claim if shell.is_open(arriving) {
    result.is_true_of(shell) and result.gap?.arriving == arriving
  }

  id = shell.edges[arriving].to
  edges = fan(shell, shell.edges[arriving].next)
  gap = Gap { arriving, leaving: edges[edges.size - 1] }
  Corner { id, missing: shell.missing_at(id), edges, gap }
}

// The corner on the rim that has the least room. Patterns and searches always sew there next.
pub fn tightest(shell: Shell) -> Corner? {
  on_rim(shell).min_by(corner => (corner.missing, corner.id))
}

// How much of a lump a corner makes, if it's closed with that angle missing. Every ball is missing
// 720 degrees in all, so the sum of the squares is lowest where that's spread thinly.
pub fn sharpness(missing: Int) -> Int { missing * missing }

pub fn Corner.shapes(self, shell: Shell) -> List<Shape> {
  @edges.map(edge => shell.panel_at(edge).shape)
}

// The open edge that follows this one along the rim.
pub fn next_open(shell: Shell, edge: Size) -> Size {
  claim if shell.is_open(edge) { is_gap(shell, edge, result) }

  edges = fan(shell, shell.edges[edge].next)
  edges[edges.size - 1]
}

// The open edges round one opening, in order from `start`.
pub fn opening(shell: Shell, start: Size) -> List<Size> {
  claim if shell.is_open(start) {
    every edge in result { shell.is_open(edge) }
  }

  var edges: List<Size> = [start]
  loop {
    invariant if shell.is_open(start) {
      every edge in edges { shell.is_open(edge) }
    }

    next = next_open(shell, edges[edges.size - 1])
    if next == start { return edges }
    edges.push(next)
  }
}

// Every open edge, one opening after another.
pub fn open_edges(shell: Shell) -> List<Size> {
  claim every edge in result { shell.is_open(edge) }
  claim every edge, _ in shell.edges {
    if shell.is_open(edge) { result.has(edge) }
  }

  var edges = List<Size>()
  for edge, _ in shell.edges {
    invariant every it in edges { shell.is_open(it) }

    if shell.is_open(edge) and not edges.has(edge) { edges.extend(opening(shell, edge)) }
  }

  edges
}

// Goes round the corner where `start` begins, from seam to seam, to the rim or all the way.
fn fan(shell: Shell, start: Size) -> List<Size> {
  proved require start < shell.edges.size
  claim result.size > 0
  claim every edge in result {
    edge < shell.edges.size and shell.edges[edge].from == shell.edges[start].from
  }

  // If it begins at one side of a gap, it ends at the other.
  claim every before in shell.edges {
    if before.next == start and before.mate is none { shell.is_open(result[result.size - 1]) }
  }

  var edges: List<Size> = [start]
  loop {
    mate = shell.edges[edges[edges.size - 1]].mate else return edges
    next = shell.edges[mate].next
    if next == start { return edges }
    edges.push(next)
  }
}
