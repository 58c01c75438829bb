part of shell

proof fn leather_is_pooled(edges: [Edge], kept: Size, lost: Size, corner: Size) {
  require kept != lost

  spec after = angle_sum(edges.map(edge => renamed(edge, kept, lost)), corner)
  claim if corner == kept {
    after == angle_sum(edges, kept) + angle_sum(edges, lost)
  } else if corner == lost {
    after == 0
  } else {
    after == angle_sum(edges, corner)
  }

  if edges.size > 0 { leather_is_pooled(edges[1..], kept, lost, corner) }
}

proof fn has_no_leather(edges: [Edge], corner: Size) {
  require every edge in edges { edge.from != corner }
  claim angle_sum(edges, corner) == 0
}

// However the panels are dealt into two piles, if no seam joins the piles then one is empty.
pub proof fn is_one_piece(shell: Shell, piles: [Bool], panel: Size) {
  require panel < piles.size == shell.panels.size
  require every edge in shell.edges {
    if edge.mate is some(mate) { piles[edge.panel] == piles[shell.edges[mate].panel] }
  }

  claim piles[panel] == piles[0]
  decreases panel

  if panel > 0 and shell.edges[shell.panels[panel].first_edge].mate is some(mate) {
    is_one_piece(shell, piles, shell.edges[mate].panel)
  }
}

proof fn runs_are_extended(
  panels: [Panel],
  edges: [Edge],
  more_panels: [Panel],
  more_edges: [Edge],
) {
  require are_numbered_in_runs(panels, edges)
  require more_panels.size == panels.size + 1
  require every index in 0..panels.size { more_panels[index] == panels[index] }
  require more_panels[panels.size].first_edge == edges.size
  require more_panels[panels.size].end() == more_edges.size
  require every index, edge in more_edges {
    if index < edges.size {
      edge.panel == edges[index].panel and edge.next == edges[index].next
    } else {
      edge.panel == panels.size and is_in_run(more_panels[panels.size], index, edge.next)
    }
  }

  claim are_numbered_in_runs(more_panels, more_edges)
}

// A panel has as many edges as its shape has sides.
pub proof fn has_an_edge_for_each_side(shell: Shell, panel: Size) {
  require panel < shell.panels.size
  claim shell.edges.count(edge => edge.panel == panel) == shell.panels[panel].shape.sides

  run_is_counted(shell.edges, panel, shell.panels[panel].first_edge, shell.panels[panel].end())
}

proof fn run_is_counted(edges: [Edge], panel: Size, from: Int, to: Int) {
  require 0 <= from <= to
  require every index, edge in edges { (edge.panel == panel) == (from <= index < to) }
  claim edges.count(edge => edge.panel == panel) == min(to, edges.size) - min(from, edges.size)

  if edges.size > 0 { run_is_counted(edges[..edges.size - 1], panel, from, to) }
}

// Two edges start at one corner just when a chain of seams links their starts. That is, when every
// way of dealing the starts into two piles that no seam joins puts those two in the same pile.
pub proof fn corners_are_what_seams_make(shell: Shell, a: Size, b: Size) {
  require a < shell.edges.size and b < shell.edges.size
  claim (shell.edges[a].from == shell.edges[b].from) == every piles: List<Bool> {
    if no_seam_joins(shell.edges, piles) { piles[a] == piles[b] }
  }

  spec at_corner = shell.edges.map(edge => edge.from == shell.edges[a].from)
  prove no_seam_joins(shell.edges, at_corner)
}

proof fn loose_corners_need_no_seams(edges: [Edge], more: [Edge]) {
  require corners_follow_seams(edges) and are_outlines(edges) and are_paired(edges)
  require edges.size <= more.size
  require every index, edge in more {
    if index < edges.size { edge == edges[index] } else { edge.from == index }
  }

  claim corners_follow_seams(more)
}

proof fn loose_panel_meets_nothing(edges: [Edge], more: [Edge]) {
  require are_outlines(edges) and are_paired(edges)
  require no_panel_meets_itself(edges) and have_one_gap_at_most(edges) and none_folds_flat(edges)
  require edges.size <= more.size
  require every index, edge in more {
    if index < edges.size {
      edge == edges[index]
    } else {
      edge.mate is none
        and edge.from == index
        and edge.to == if index + 1 == more.size { Int(edges.size) } else { index + 1 }
    }
  }

  claim no_panel_meets_itself(more)
  claim have_one_gap_at_most(more)
  claim none_folds_flat(more)
}

// What a corner is called once `a` and `b` are mates.
spec fn corner_after(edges: [Edge], a: Size, b: Size, corner: Size) -> Size {
  require a < edges.size and b < edges.size

  spec kept = if edges[a].to == edges[b].to { edges[a].from } else { edges[a].to }
  spec tacked = if corner == edges[b].to { edges[a].from } else { corner }
  if tacked == edges[b].from { kept } else { tacked }
}

spec fn is_joined(edges: [Edge], a: Size, b: Size, sewn: [Edge]) -> Bool {
  a < edges.size
    and b < edges.size
    and edges[a].mate is none
    and edges[b].mate is none
    and edges[a].panel != edges[b].panel
    and sewn.size == edges.size
    and sewn[a].mate == b
    and sewn[b].mate == a
    and every index, edge in edges {
      sewn[index].next == edge.next
        and sewn[index].from == corner_after(edges, a, b, edge.from)
        and sewn[index].to == corner_after(edges, a, b, edge.to)
        and (index == a or index == b or sewn[index].mate == edge.mate)
    }
}

proof fn seam_leaves_one_gap(edges: [Edge], a: Size, b: Size, sewn: [Edge]) {
  require is_joined(edges, a, b, sewn) and are_outlines(edges) and have_one_gap_at_most(edges)
  claim have_one_gap_at_most(sewn)
}

proof fn seam_folds_nothing(edges: [Edge], a: Size, b: Size, sewn: [Edge]) {
  require is_joined(edges, a, b, sewn) and are_outlines(edges) and are_paired(edges)
  require across_seam(edges, edges[a].next) != b and across_seam(edges, edges[b].next) != a
  require none_folds_flat(edges)
  claim none_folds_flat(sewn)
}

proof fn seam_explains_corners(edges: [Edge], a: Size, b: Size, sewn: [Edge]) {
  require is_joined(edges, a, b, sewn) and are_outlines(edges) and are_paired(edges)
  require corners_are_named(edges) and corners_follow_seams(edges)
  claim corners_are_named(sewn) and corners_follow_seams(sewn)

  prove every piles: List<Bool> {
    if no_seam_joins(sewn, piles) { no_corner_is_split(sewn, piles) }
  } by {
    // The old seams hold each old corner together, and the new one links those that it merges.
    prove no_corner_is_split(edges, piles)
    prove piles[edges[a].from] == piles[edges[b].to] and piles[edges[b].from] == piles[edges[a].to]
  }
}

// Bringing one end of a seam together doesn't change whether its other ends can meet.
proof fn far_ends_are_unchanged(edges: [Edge], a: Size, b: Size, tacked: [Edge]) {
  require a < edges.size and b < edges.size and edges[a].mate is none and edges[b].mate is none
  require a != b and are_outlines(edges) and have_one_gap_at_most(edges)
  require tacked == edges.map(edge => renamed(edge, edges[a].from, edges[b].to))
  claim can_meet(tacked, tacked[a].to, tacked[b].from)
    == can_meet(edges, edges[a].to, edges[b].from)

  prove edges[a].from != edges[b].from and edges[a].to != edges[b].to
  prove tacked[a].to == edges[a].to and tacked[b].from == edges[b].from

  if edges[a].from == edges[b].to {
    prove tacked == edges
  } else {
    prove no_panel_has_both(tacked, edges[a].to, edges[b].from)
      == no_panel_has_both(edges, edges[a].to, edges[b].from)
  }
}

proof fn loose_panel_needs_only_room(edges: [Edge], loose: [Edge], edge: Size, shape: Shape) {
  require edge < edges.size and are_outlines(edges) and are_paired(edges)
  require loose.size == shape.sides
  require every side, it in loose {
    it.mate is none
      and it.angle == shape.angle
      and it.from == edges.size + side
      and it.next == it.to
      and it.to == edges.size + (if side + 1 == loose.size { 0 } else { side + 1 })
      and every other in edges { other.panel != it.panel }
  }

  claim is_fair_seam(edges + loose, edge, loose[0].from)
    == (angle_sum(edges, edges[edge].from) + shape.angle <= full_turn
      and angle_sum(edges, edges[edge].to) + shape.angle <= full_turn)

  has_no_leather(loose, edges[edge].from)
  has_no_leather(loose, edges[edge].to)
  has_no_leather(edges, loose[0].from)
  has_no_leather(edges, loose[0].to)
  has_no_leather(loose[1..], loose[0].from)
  prove angle_sum(loose, loose[0].from) == shape.angle
  prove angle_sum(loose, loose[0].to) == shape.angle
  prove no_panel_has_both(edges + loose, edges[edge].from, loose[0].to)
  prove no_panel_has_both(edges + loose, edges[edge].to, loose[0].from)
}

proof fn new_seam_is_listed(edges: [Edge], seams: [Seam], sewn: [Edge], seam: Seam) {
  require are_listed_once(edges, seams) and edges.size <= sewn.size
  require every it in seams { it.first < edges.size and it.second < edges.size }
  require every index, edge in sewn {
    was_sewn = index < edges.size and edges[index].mate is not none
    if index == seam.first or index == seam.second {
      edge.mate is not none and not was_sewn
    } else {
      (edge.mate is not none) == was_sewn
    }
  }

  claim are_listed_once(sewn, seams + [seam])
}

// An edge is open just when no seam names it.
pub proof fn is_open_or_in_a_seam(shell: Shell, edge: Size) {
  require edge < shell.edges.size
  claim shell.is_open(edge) != any seam in shell.seams { seam.first == edge or seam.second == edge }
}
