part of shell

proof fn leather_is_pooled(edges: [Edge], kept: Size, lost: Size, corner: Size) {
  require kept != lost

  spec after = angle_sum(edges.map(edge => renamed(edge, kept, lost)), corner)
  claim if corner == kept {
    after == angle_sum(edges, kept) + angle_sum(edges, lost)
  } else {
    after <= angle_sum(edges, corner)
  }

  if edges.size > 0 { leather_is_pooled(edges[1..], kept, lost, corner) }
}

proof fn has_no_leather(edges: [Edge], corner: Size) {
  require every edge in edges { edge.from != corner }
  claim angle_sum(edges, corner) == 0
}

// However the panels are dealt into two piles, if no seam joins the piles then one is empty.
pub proof fn is_one_piece(shell: Shell, piles: [Bool], panel: Size) {
  require panel < piles.size == shell.panels.size
  require every edge in shell.edges {
    if edge.mate is some(mate) { piles[edge.panel] == piles[shell.edges[mate].panel] }
  }

  claim piles[panel] == piles[0]
  decreases panel

  if panel > 0 and shell.edges[shell.panels[panel].first_edge].mate is some(mate) {
    is_one_piece(shell, piles, shell.edges[mate].panel)
  }
}

proof fn runs_are_extended(
  panels: [Panel],
  edges: [Edge],
  more_panels: [Panel],
  more_edges: [Edge],
) {
  require are_numbered_in_runs(panels, edges)
  require more_panels.size == panels.size + 1
  require every index in 0..panels.size { more_panels[index] == panels[index] }
  require more_panels[panels.size].first_edge == edges.size
  require more_panels[panels.size].end() == more_edges.size
  require every index, edge in more_edges {
    if index < edges.size {
      edge.panel == edges[index].panel and edge.next == edges[index].next
    } else {
      edge.panel == panels.size and is_in_run(more_panels[panels.size], index, edge.next)
    }
  }

  claim are_numbered_in_runs(more_panels, more_edges)
}

// A panel has as many edges as its shape has sides.
pub proof fn has_an_edge_for_each_side(shell: Shell, panel: Size) {
  require panel < shell.panels.size
  claim shell.edges.count(edge => edge.panel == panel) == shell.panels[panel].shape.sides

  run_is_counted(shell.edges, panel, shell.panels[panel].first_edge, shell.panels[panel].end())
}

proof fn run_is_counted(edges: [Edge], panel: Size, from: Int, to: Int) {
  require 0 <= from <= to
  require every index, edge in edges { (edge.panel == panel) == (from <= index < to) }
  claim edges.count(edge => edge.panel == panel) == min(to, edges.size) - min(from, edges.size)

  if edges.size > 0 { run_is_counted(edges[..edges.size - 1], panel, from, to) }
}
