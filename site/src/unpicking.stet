// Takes a panel out of a shell, by sewing the rest together again without it.
import ./shell { Panel, Refusal, Seam, Shell, is_open_or_in_a_seam }

part unpicking_lemmas

// The order in which the other panels are sewn again, each given by the edge that it will hang by.
// It leaves out any that can only be reached through the removed panel.
pub fn hinges(shell: Shell, removed: Size) -> List<Size> {
  claim are_of_other_panels(shell, removed, result)
  claim if shell.panels.size > 1 { result.size > 0 }
  claim is_held_only_by(shell, removed, result)

  proof has_another_panel(shell, removed)
  root = shell.edges.find_where(edge => edge.panel != removed) else return []
  var order: List<Size> = [root], done = 0
  var reached = Set.of([removed, shell.edges[root].panel])
  while done < order.size {
    invariant 0 <= done <= order.size and order.size > 0
    invariant is_search(shell, removed, order, reached)
    invariant every at in 0..done {
      has_neighbors_in(shell, shell.edges[order[at]].panel, reached)
    }

    spec (order_before, reached_before) = (order, reached)
    edges = round_from(shell, order[done])
    for side, edge in edges {
      invariant is_search(shell, removed, order, reached)
      invariant order_before.is_prefix_of(order)
      invariant every panel: Size {
        if reached_before.has(panel) { reached.has(panel) }
      }

      invariant every it in 0..side {
        if shell.edges[edges[it]].mate is some(mate) { reached.has(shell.edges[mate].panel) }
      }

      mate = shell.edges[edge].mate else continue
      if reached.add(shell.edges[mate].panel) { order.push(mate) }
    }

    prove has_neighbors_in(shell, shell.edges[order[done]].panel, reached)
    done += 1
  }

  order
}

// It refuses the last panel, and one that holds the rest together. That it refuses no other panel
// is only tested.
pub fn without(shell: Shell, removed: Size) -> Shell {
  require removed < shell.panels.size
  claim if succeeds { is_rest_of(shell, removed, hinges(shell, removed), result) }
  claim if shell.panels.size == 1 { fails Refusal.last_panel }
  claim if fails Refusal.falls_apart { hinges(shell, removed).size < shell.panels.size - 1 }

  if shell.panels.size == 1 { fail Refusal.last_panel }
  order = hinges(shell, removed)
  if order.size < shell.panels.size - 1 { fail Refusal.falls_apart }
  proof no_panel_is_left_out(shell, removed, order)

  var rest = Shell(shell.panel_at(order[0]).scrap())
  var renumbered = Map<Size, Size>()
  renumber_newest(edit renumbered, shell, order, rest)
  for at in 1..order.size {
    invariant rest.panels.size == at and is_partly_sewn(renumbered, shell, order, rest)

    spec before = rest
    edge = renumbered[shell.mate_of(order[at])]
    rest.attach(edge, shell.panel_at(order[at]).scrap())
    proof copy_grows(renumbered, shell, order, before, edge, rest)
    renumber_newest(edit renumbered, shell, order, rest)
  }

  for at, seam in shell.seams {
    invariant rest.panels.size == order.size and is_partly_sewn(renumbered, shell, order, rest)
    invariant are_sewn_again(renumbered, shell.seams[..at], rest)

    first = renumbered.get(seam.first) else continue
    second = renumbered.get(seam.second) else continue
    if not rest.is_open(first) { continue }

    spec before = rest
    rest.join(first, second)
    proof copy_gains_seam(renumbered, shell, order, before, first, second, rest)
  }

  proof no_seam_is_lost(renumbered, shell, order, rest)
  rest
}

// `rest` has every other panel once, with its shape and its dye, and two of its edges are sewn
// together just if they were before.
pub spec fn is_rest_of(shell: Shell, removed: Size, order: [Size], rest: Shell) -> Bool {
  rest.panels.size == order.size == shell.panels.size - 1
    and (every panel in 0..shell.panels.size {
      has_panel(shell, order, panel) == (panel != removed)
    })
    and is_copy(shell, order, rest)
    and has_same_seams(shell, order, rest)
}

// Each panel of `rest` is like the one at its place in `order`, and no panel is there twice.
spec fn is_copy(shell: Shell, order: [Size], rest: Shell) -> Bool {
  are_of_different_panels(shell, order)
    and rest.panels.size <= order.size
    and every index, panel in rest.panels {
      former = shell.panels[shell.edges[order[index]].panel]
      panel.shape == former.shape and panel.dye == former.dye
    }
}

spec fn has_same_seams(shell: Shell, order: [Size], rest: Shell) -> Bool {
  require is_copy(shell, order, rest)

  every a, edge in rest.edges {
    every b, _ in rest.edges {
      (edge.mate == b)
        == (shell.edges[source(shell, order, rest, a)].mate == source(shell, order, rest, b))
    }
  }
}

// The edge of `shell` that an edge of `rest` used to be.
spec fn source(shell: Shell, order: [Size], rest: Shell, edge: Size) -> Size {
  require is_copy(shell, order, rest) and edge < rest.edges.size
  claim result < shell.edges.size

  panel = rest.edges[edge].panel
  turned(shell, order[panel], edge - rest.panels[panel].first_edge)
}

// The edge that's that many sides on from `start`, round its panel.
spec fn turned(shell: Shell, start: Size, sides: Int) -> Size {
  require start < shell.edges.size and 0 <= sides < shell.panel_at(start).shape.sides
  claim result < shell.edges.size and shell.edges[result].panel == shell.edges[start].panel

  panel = shell.panel_at(start)
  if start + sides < panel.end() { start + sides } else { start + sides - panel.shape.sides }
}

spec fn has_panel(shell: Shell, order: [Size], panel: Int) -> Bool {
  any hinge in order {
    hinge < shell.edges.size and shell.edges[hinge].panel == panel
  }
}

spec fn are_of_different_panels(shell: Shell, order: [Size]) -> Bool {
  (every hinge in order { hinge < shell.edges.size }) and every i, a in order {
    every j, b in order { i == j or shell.edges[a].panel != shell.edges[b].panel }
  }
}

spec fn are_of_other_panels(shell: Shell, removed: Size, order: [Size]) -> Bool {
  are_of_different_panels(shell, order) and not has_panel(shell, order, removed)
}

// The panels in `order` are sewn to nothing but each other and the removed one.
spec fn is_held_only_by(shell: Shell, removed: Size, order: [Size]) -> Bool {
  every edge in shell.edges {
    if edge.mate is some(mate) and has_panel(shell, order, edge.panel) {
      shell.edges[mate].panel == removed or has_panel(shell, order, shell.edges[mate].panel)
    }
  }
}

// Notes what the edges of the panel that was last added to `rest` are called there.
fn renumber_newest(edit renumbered: Map<Size, Size>, shell: Shell, order: [Size], rest: Shell) {
  proved require is_copy(shell, order, rest)
  proved require is_numbering(
    renumbered,
    shell,
    order,
    rest,
    rest.panels[rest.panels.size - 1].first_edge,
  )
  claim is_numbering(renumbered, shell, order, rest, rest.panels[rest.panels.size - 1].end())

  newest = rest.panels.size - 1
  first_edge = rest.panels[newest].first_edge
  for side, edge in round_from(shell, order[newest]) {
    invariant is_numbering(renumbered, shell, order, rest, first_edge + side)

    prove edge == source(shell, order, rest, first_edge + side)
    proof sources_differ(shell, order, rest, first_edge + side)
    renumbered[edge] = first_edge + side
  }
}

// The edges of one panel, beginning with `start`.
pub fn round_from(shell: Shell, start: Size) -> List<Size> {
  proved require start < shell.edges.size
  claim result.size == shell.panel_at(start).shape.sides
  claim every side, edge in result { edge == turned(shell, start, side) }
  claim every index, edge in shell.edges {
    if edge.panel == shell.edges[start].panel { result.has(index) }
  }

  panel = shell.panel_at(start)
  edges: List<Size> = List.filled_by(
    panel.shape.sides,
    i => panel.first_edge + (start - panel.first_edge + i) % panel.shape.sides,
  )
  prove every edge in panel.first_edge..panel.end() {
    edges[if edge < start { edge + panel.shape.sides - start } else { edge - start }] == edge
  }

  edges
}
