// Why the rules never refuse to sew a shell again, a seam at a time in the order of its list.
part of shell

proof fn order_is_kept(shell: Shell, panels: [Panel], seam: Seam) {
  require shell.panels.is_prefix_of(panels)
  require every index in shell.panels.size..panels.size {
    seam.first < shell.edges.size and seam.second == shell.edges.size == panels[index].first_edge
  }

  claim are_in_sewing_order(panels, shell.seams + [seam])

  prove every index in 1..shell.panels.size {
    not are_below(shell.seams, panels[index].first_edge)
  } by {
    is_open_or_in_a_seam(shell, panels[index].first_edge)
  }

  prove every at in 0..=shell.seams.size { (shell.seams + [seam])[..at] == shell.seams[..at] }
}

pub spec fn Shell.is_start_of(self, whole: Shell) -> Bool {
  @panels.is_prefix_of(whole.panels) and @seams.is_prefix_of(whole.seams)
}

// The rules allow the next seam of `whole`, with the panel that it brings, if it brings one.
pub spec fn Shell.can_follow(self, whole: Shell) -> Bool {
  require @seams.size < whole.seams.size

  seam = whole.seams[@seams.size]
  if seam.second == @edges.size {
    @panels.size < whole.panels.size
      and whole.panels[@panels.size].first_edge == @edges.size
      and @has_room_for(seam.first, whole.panels[@panels.size].shape)
  } else {
    @can_join(seam.first, seam.second)
  }
}

pub proof fn next_seam_is_allowed(start: Shell, whole: Shell) {
  require start.is_start_of(whole) and start.seams.size < whole.seams.size
  claim start.can_follow(whole)

  spec seam = whole.seams[start.seams.size]
  edges_are_alike(start, whole)
  next_seam_is_in_reach(start, whole)
  next_seam_is_open(start, whole)
  corners_only_grow(start, whole)
  if seam.second == start.edges.size {
    next_panel_has_room(start, whole, seam.first)
  } else {
    next_seam_is_fair(start, whole, seam.first, seam.second)
  }
}

pub proof fn no_panel_is_left_over(start: Shell, whole: Shell) {
  require start.is_start_of(whole) and start.seams.size == whole.seams.size
  claim start.panels == whole.panels

  edges_are_alike(start, whole)
  if start.panels.size < whole.panels.size { is_open_or_in_a_seam(whole, start.edges.size) }
}

pub proof fn has_six_edges_a_panel_at_most(shell: Shell) {
  claim shell.edges.size <= 6 * shell.panels.size

  runs_are_short(shell.panels, shell.edges.size, shell.panels.size - 1)
}

proof fn runs_are_short(panels: [Panel], edge_count: Int, index: Size) {
  require follow_on(panels, edge_count) and index < panels.size
  claim panels[index].end() <= 6 * (index + 1)

  if index > 0 { runs_are_short(panels, edge_count, index - 1) }
}

// Each edge of `start` is in `whole` too, where it may have been sewn since.
spec fn are_alike(start: [Edge], whole: [Edge]) -> Bool {
  start.size <= whole.size and every index, edge in start {
    edge.panel == whole[index].panel
      and edge.next == whole[index].next
      and edge.angle == whole[index].angle
      and (edge.mate is none or edge.mate == whole[index].mate)
  }
}

// Edges that start at one corner in `start` still do in `whole`.
spec fn keep_corners(start: [Edge], whole: [Edge]) -> Bool {
  start.size <= whole.size and every index, edge in start {
    edge.from < start.size and whole[edge.from].from == whole[index].from
  }
}

proof fn edges_are_alike(start: Shell, whole: Shell) {
  require start.is_start_of(whole)
  claim are_alike(start.edges, whole.edges)
  claim if start.panels.size < whole.panels.size {
    whole.panels[start.panels.size].first_edge == start.edges.size
  } else {
    whole.edges.size == start.edges.size
  }

  prove every index, edge in start.edges {
    edge.mate is none or edge.mate == whole.edges[index].mate
  } by {
    is_open_or_in_a_seam(start, index)
  }
}

proof fn next_seam_is_in_reach(start: Shell, whole: Shell) {
  require start.is_start_of(whole) and start.seams.size < whole.seams.size

  spec seam = whole.seams[start.seams.size]
  claim seam.first < start.edges.size and seam.second <= start.edges.size

  prove are_below(whole.seams[..start.seams.size], start.edges.size)
}

proof fn next_seam_is_open(start: Shell, whole: Shell) {
  require start.is_start_of(whole) and start.seams.size < whole.seams.size

  spec seam = whole.seams[start.seams.size]
  claim every edge in [seam.first, seam.second] {
    if edge < start.edges.size { start.is_open(edge) }
  } by {
    prove whole.seams == start.seams + [seam] + whole.seams[start.seams.size + 1..]
    prove whole.seams.count(it => it.first == edge or it.second == edge) <= 1
    prove start.seams.count(it => it.first == edge or it.second == edge) == 0
  }
}

proof fn corners_only_grow(start: Shell, whole: Shell) {
  require are_alike(start.edges, whole.edges)
  claim keep_corners(start.edges, whole.edges)

  prove every index, edge in start.edges {
    whole.edges[edge.from].from == whole.edges[index].from
  } by {
    spec piles = whole.edges.map(it => it.from == whole.edges[index].from)
    prove no_seam_joins(start.edges, piles)
    prove no_corner_is_split(start.edges, piles)
  }
}

// Two corners that will be one have no more leather between them than that one will.
proof fn leather_only_grows(start: [Edge], whole: [Edge], a: Size, b: Size, corner: Size) {
  require start.size <= whole.size and every index, edge in start {
    edge.angle == whole[index].angle
      and if edge.from == a or edge.from == b { whole[index].from == corner }
  }

  claim angle_sum(start, a) + (if a == b { 0 } else { angle_sum(start, b) })
    <= angle_sum(whole[..start.size], corner)

  if start.size > 0 {
    leather_only_grows(start[..start.size - 1], whole, a, b, corner)
  }
}

proof fn next_panel_has_room(start: Shell, whole: Shell, edge: Size) {
  require are_alike(start.edges, whole.edges) and keep_corners(start.edges, whole.edges)
  require edge < start.edges.size and whole.edges[edge].mate == start.edges.size
  require whole.edges[start.edges.size].next == start.edges.size + 1

  spec angle = whole.edges[start.edges.size].angle
  claim angle_sum(start.edges, start.edges[edge].from) + angle <= full_turn
  claim angle_sum(start.edges, start.edges[edge].to) + angle <= full_turn

  corner_has_room(start, whole, edge, whole.edges[start.edges.size].next)
  corner_has_room(start, whole, start.edges[edge].next, start.edges.size)
}

proof fn corner_has_room(start: Shell, whole: Shell, edge: Size, later: Size) {
  require are_alike(start.edges, whole.edges) and keep_corners(start.edges, whole.edges)
  require edge < start.edges.size <= later < whole.edges.size
  require whole.edges[later].from == whole.edges[edge].from
  claim angle_sum(start.edges, start.edges[edge].from) + whole.edges[later].angle <= full_turn

  spec (own, corner) = (start.edges[edge].from, whole.edges[edge].from)
  leather_only_grows(start.edges, whole.edges, own, own, corner)
  prove angle_sum(whole.edges[start.edges.size..], corner) >= whole.edges[later].angle
}

proof fn next_seam_is_fair(start: Shell, whole: Shell, a: Size, b: Size) {
  require are_alike(start.edges, whole.edges) and keep_corners(start.edges, whole.edges)
  require a < start.edges.size and b < start.edges.size and whole.edges[a].mate == b
  claim is_fair_seam(start.edges, a, b)

  seam_does_not_fold(whole, a, b)
  seam_does_not_fold(whole, b, a)

  corners_can_meet(start, whole, a, start.edges[b].next)
  corners_can_meet(start, whole, start.edges[a].next, b)
}

proof fn seam_does_not_fold(shell: Shell, a: Size, b: Size) {
  require a < shell.edges.size and shell.edges[a].mate == b
  claim across_seam(shell.edges, shell.edges[a].next) != b

  prove across_seam(shell.edges, b) == shell.edges[a].next
}

proof fn corners_can_meet(start: Shell, whole: Shell, a: Size, b: Size) {
  require are_alike(start.edges, whole.edges) and keep_corners(start.edges, whole.edges)
  require a < start.edges.size and b < start.edges.size
  require whole.edges[a].from == whole.edges[b].from
  claim can_meet(start.edges, start.edges[a].from, start.edges[b].from)

  spec corner = whole.edges[a].from
  leather_only_grows(start.edges, whole.edges, start.edges[a].from, start.edges[b].from, corner)
  prove angle_sum(whole.edges[..start.edges.size], corner) <= angle_sum(whole.edges, corner)
}
