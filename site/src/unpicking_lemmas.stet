part of unpicking

spec fn is_search(shell: Shell, removed: Size, order: [Size], reached: Set<Size>) -> Bool {
  are_of_other_panels(shell, removed, order) and every panel: Size {
    reached.has(panel) == (panel == removed or has_panel(shell, order, panel))
  }
}

spec fn has_neighbors_in(shell: Shell, panel: Size, reached: Set<Size>) -> Bool {
  every edge in shell.edges {
    if edge.panel == panel and edge.mate is some(mate) { reached.has(shell.edges[mate].panel) }
  }
}

// `renumbered` undoes `source` for the first `count` edges of `rest`, and has nothing else.
spec fn is_numbering(
  renumbered: Map<Size, Size>,
  shell: Shell,
  order: [Size],
  rest: Shell,
  count: Int,
) -> Bool {
  require is_copy(shell, order, rest)

  (every edge, _ in rest.edges {
    if edge < count { renumbered.get(source(shell, order, rest, edge)) == edge }
  })
    and every former: Size {
      if renumbered.get(former) is some(edge) {
        edge < count and edge < rest.edges.size and source(shell, order, rest, edge) == former
      }
    }
}

spec fn adds_no_seam(shell: Shell, order: [Size], rest: Shell) -> Bool {
  require is_copy(shell, order, rest)

  every index, edge in rest.edges {
    if edge.mate is some(mate) {
      shell.edges[source(shell, order, rest, index)].mate == source(shell, order, rest, mate)
    }
  }
}

spec fn is_partly_sewn(
  renumbered: Map<Size, Size>,
  shell: Shell,
  order: [Size],
  rest: Shell,
) -> Bool {
  is_copy(shell, order, rest)
    and adds_no_seam(shell, order, rest)
    and is_numbering(renumbered, shell, order, rest, rest.edges.size)
}

spec fn are_sewn_again(renumbered: Map<Size, Size>, seams: [Seam], rest: Shell) -> Bool {
  every seam in seams {
    if renumbered.get(seam.first) is some(first) and renumbered.has(seam.second) {
      not rest.is_open(first)
    }
  }
}

proof fn has_another_panel(shell: Shell, removed: Size) {
  claim if shell.panels.size > 1 {
    any edge in shell.edges { edge.panel != removed }
  }

  if shell.panels.size > 1 { prove shell.edges[shell.panels[1].first_edge].panel == 1 }
}

proof fn no_panel_is_left_out(shell: Shell, removed: Size, order: [Size]) {
  require are_of_other_panels(shell, removed, order)
  require removed < shell.panels.size <= order.size + 1
  claim order.size == shell.panels.size - 1
  claim every panel in 0..shell.panels.size { has_panel(shell, order, panel) == (panel != removed) }

  spec panels = order.map(hinge => shell.edges[hinge].panel) + [removed]
  pigeonhole_in_range(panels, panel => Int(panel), 0, shell.panels.size)
}

proof fn sources_differ(shell: Shell, order: [Size], rest: Shell, edge: Size) {
  require is_copy(shell, order, rest) and edge < rest.edges.size
  claim every other, _ in rest.edges {
    other == edge or source(shell, order, rest, other) != source(shell, order, rest, edge)
  }
}

proof fn copy_grows(
  renumbered: Map<Size, Size>,
  shell: Shell,
  order: [Size],
  before: Shell,
  edge: Size,
  rest: Shell,
) {
  require is_copy(shell, order, before) and before.panels.size < order.size
  require adds_no_seam(shell, order, before)
  require is_numbering(renumbered, shell, order, before, before.edges.size)

  spec hinge = order[before.panels.size]

  require shell.edges[hinge].mate is some(mate) and renumbered.get(mate) == edge
  require rest.panels
    == before.panels + [Panel { ..shell.panel_at(hinge), first_edge: before.edges.size }]
  require rest.edges.size == before.edges.size + shell.panel_at(hinge).shape.sides
  require rest.has_one_more_seam(before, edge, before.edges.size)

  claim is_copy(shell, order, rest)
    and adds_no_seam(shell, order, rest)
    and is_numbering(renumbered, shell, order, rest, before.edges.size)

  prove every it, _ in before.edges {
    source(shell, order, rest, it) == source(shell, order, before, it)
  }

  prove source(shell, order, rest, before.edges.size) == hinge
}

proof fn copy_gains_seam(
  renumbered: Map<Size, Size>,
  shell: Shell,
  order: [Size],
  before: Shell,
  a: Size,
  b: Size,
  rest: Shell,
) {
  require is_copy(shell, order, before) and a < before.edges.size and b < before.edges.size
  require adds_no_seam(shell, order, before)
  require is_numbering(renumbered, shell, order, before, before.edges.size)
  require shell.edges[source(shell, order, before, a)].mate == source(shell, order, before, b)
  require rest.panels == before.panels and rest.edges.size == before.edges.size
  require rest.has_one_more_seam(before, a, b)
  claim is_copy(shell, order, rest)
    and adds_no_seam(shell, order, rest)
    and is_numbering(renumbered, shell, order, rest, rest.edges.size)

  prove every it, _ in before.edges {
    source(shell, order, rest, it) == source(shell, order, before, it)
  }
}

proof fn no_seam_is_lost(renumbered: Map<Size, Size>, shell: Shell, order: [Size], rest: Shell) {
  require is_copy(shell, order, rest) and adds_no_seam(shell, order, rest)
  require is_numbering(renumbered, shell, order, rest, rest.edges.size)
  require are_sewn_again(renumbered, shell.seams, rest)
  claim has_same_seams(shell, order, rest)

  prove every a, _ in rest.edges {
    every b, _ in rest.edges {
      if shell.edges[source(shell, order, rest, a)].mate == source(shell, order, rest, b) {
        rest.edges[a].mate == b
      }
    }
  } by {
    is_open_or_in_a_seam(shell, source(shell, order, rest, a))
  }
}
