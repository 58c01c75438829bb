part of shell

proof fn leather_is_pooled(edges: [Edge], kept: Size, lost: Size, corner: Size) {
  require kept != lost

  spec after = angle_sum(edges.map(edge => renamed(edge, kept, lost)), corner)
  claim if corner == kept {
    after == angle_sum(edges, kept) + angle_sum(edges, lost)
  } else {
    after <= angle_sum(edges, corner)
  }

  if edges.size > 0 { leather_is_pooled(edges[1..], kept, lost, corner) }
}

proof fn has_no_leather(edges: [Edge], corner: Size) {
  require every edge in edges { edge.from != corner }
  claim angle_sum(edges, corner) == 0
}

// However the panels are dealt into two piles, if no seam joins the piles then one is empty.
pub proof fn is_one_piece(shell: Shell, piles: [Bool], panel: Size) {
  require panel < piles.size == shell.panels.size
  require every edge in shell.edges {
    if edge.mate is some(mate) { piles[edge.panel] == piles[shell.edges[mate].panel] }
  }

  claim piles[panel] == piles[0]
  decreases panel

  if panel > 0 and shell.edges[shell.panels[panel].first_edge].mate is some(mate) {
    is_one_piece(shell, piles, shell.edges[mate].panel)
  }
}
