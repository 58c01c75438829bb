// A shell is panels and the seams between them. This file says what may be sewn to what, and is the
// only one that can change a shell. It knows nothing of where the panels are in space.
import ./leather { Dye, Scrap, Shape, full_turn }

part shell_lemmas
part resewing_lemmas

// The size of the scrap bag. The largest ball whose corners are all alike takes 92.
pub const max_panels = 120

// A panel's edges are numbered in a run, counterclockwise as seen from outside the shell.
pub data Panel { shape: Shape, dye: Dye, first_edge: Size }

pub fn Panel.scrap(self) -> Scrap { Scrap { shape: @shape, dye: @dye } }

// An edge runs from one corner to another, and `angle` is the leather that its panel has at `from`.
// A corner goes by the number of one of the edges that start there. An open edge has no mate.
pub data Edge { panel: Size, next: Size, angle: Size, from: Size, to: Size, mate: Size? = none }

pub data Seam { first: Size, second: Size }

// The needle goes through an eyelet, and there's one at each tip of an edge.
pub type Tip = start | finish
pub data Eyelet { edge: Size, tip: Tip }

pub type Refusal =
  | not_open
  | twist
  | sewn_to_itself
  | folded_flat
  | overlap(degrees: Int)
  | no_scraps
  | falls_apart
  | last_panel

pub type Shell {
  pub readonly panels: List<Panel>,
  pub readonly edges: List<Edge>,
  pub readonly seams: List<Seam>,
}
  claim 1 <= @panels.size <= max_panels
  claim every edge in @edges {
    edge.panel < @panels.size and edge.angle == @panels[edge.panel].shape.angle
  }
  // A panel has one edge for each side of its shape, and they lead round it in order.
  claim are_numbered_in_runs(@panels, @edges)
  claim are_outlines(@edges)
  // Every seam joins exactly two panel edges, and every edge is either open or in just one seam.
  claim are_paired(@edges)
  claim every seam in @seams {
    seam.first < @edges.size and @edges[seam.first].mate == seam.second
  }
  claim are_listed_once(@edges, @seams)
  claim @edges.count(edge => edge.mate is none) + 2 * @seams.size == @edges.size
  // The surface has no twist.
  claim are_untwisted(@edges)
  // Panels share a corner only where seams have brought them together.
  claim corners_are_named(@edges)
  claim corners_follow_seams(@edges)
  // A panel can't meet itself, a corner has at most one gap, and it takes three panels to close
  // one.
  claim no_panel_meets_itself(@edges)
  claim have_one_gap_at_most(@edges)
  claim none_folds_flat(@edges)
  // No corner has more leather than fits round a point.
  claim lie_within_a_turn(@edges)
  // Each panel but the first is sewn to an earlier one, which is why a shell is in one piece.
  claim every index, panel in @panels { index == 0 or hangs_by(@edges, index, panel.first_edge) }
  // The panels and the seams are listed as they were sewn, which is why they can be sewn again.
  claim follow_on(@panels, @edges.size)
  claim are_in_sewing_order(@panels, @seams)

pub spec fn Panel.end(self) -> Int { @first_edge + @shape.sides }

spec fn are_numbered_in_runs(panels: [Panel], edges: [Edge]) -> Bool {
  (every index, panel in panels { has_its_edges(edges, index, panel) })
    and (every index, edge in edges {
      edge.panel < panels.size and is_in_run(panels[edge.panel], index, edge.next)
    })
}

spec fn has_its_edges(edges: [Edge], index: Int, panel: Panel) -> Bool {
  panel.end() <= edges.size
    and every edge in panel.first_edge..panel.end() { edges[edge].panel == index }
}

spec fn is_in_run(panel: Panel, edge: Int, next: Size) -> Bool {
  panel.first_edge <= edge < panel.end()
    and next == if edge + 1 == panel.end() { Int(panel.first_edge) } else { edge + 1 }
}

// Each edge leads on to the next one of its panel.
spec fn are_outlines(edges: [Edge]) -> Bool {
  every edge in edges {
    edge.from < edges.size
      and edge.to < edges.size
      and edge.from != edge.to
      and edge.next < edges.size
      and edges[edge.next].panel == edge.panel
      and edges[edge.next].from == edge.to
  }
}

spec fn are_paired(edges: [Edge]) -> Bool {
  every index, edge in edges {
    if edge.mate is some(mate) {
      mate < edges.size and edges[mate].mate == index and edges[mate].panel != edge.panel
    }
  }
}

spec fn are_listed_once(edges: [Edge], seams: [Seam]) -> Bool {
  opaque

  every index, edge in edges {
    seams.count(seam => seam.first == index or seam.second == index)
      == if edge.mate is none { 0 } else { 1 }
  }
}

// Two panels have the same side out exactly when their edges run opposite ways along the seam.
spec fn are_untwisted(edges: [Edge]) -> Bool {
  every edge in edges {
    if edge.mate is some(mate) {
      mate < edges.size and edges[mate].from == edge.to and edges[mate].to == edge.from
    }
  }
}

spec fn corners_are_named(edges: [Edge]) -> Bool {
  every edge in edges {
    edge.from < edges.size and edges[edge.from].from == edge.from
  }
}

// However the edges' starts are dealt into two piles, if no seam joins the piles then no corner is
// in both. That's so just when a chain of seams links each start to the one that names its corner.
spec fn corners_follow_seams(edges: [Edge]) -> Bool {
  opaque

  every piles: List<Bool> {
    if no_seam_joins(edges, piles) { no_corner_is_split(edges, piles) }
  }
}

spec fn no_seam_joins(edges: [Edge], piles: [Bool]) -> Bool {
  edges.size <= piles.size and every index, edge in edges {
    if edge.mate is some(mate) {
      mate < edges.size
        and edges[mate].next < edges.size
        and piles[index] == piles[edges[mate].next]
    }
  }
}

spec fn no_corner_is_split(edges: [Edge], piles: [Bool]) -> Bool {
  edges.size <= piles.size
    and every index, edge in edges { edge.from < edges.size and piles[index] == piles[edge.from] }
}

spec fn no_panel_meets_itself(edges: [Edge]) -> Bool {
  opaque

  every i, a in edges {
    every j, b in edges { i == j or a.panel != b.panel or a.from != b.from }
  }
}

spec fn have_one_gap_at_most(edges: [Edge]) -> Bool {
  opaque

  every i, a in edges {
    every j, b in edges {
      if i != j and a.mate is none and b.mate is none { a.from != b.from and a.to != b.to }
    }
  }
}

// Going round a corner, it takes more than two seams to get back to where you began.
spec fn none_folds_flat(edges: [Edge]) -> Bool {
  opaque

  every first in 0..edges.size {
    if across_seam(edges, first) is some(second) and across_seam(edges, second) is some(third) {
      third != first
    }
  }
}

// The edge that starts at the same corner, in the panel that this one is sewn to.
spec fn across_seam(edges: [Edge], edge: Int) -> Size? {
  if 0 <= edge < edges.size and edges[edge].mate is some(mate) and mate < edges.size {
    edges[mate].next
  } else {
    none
  }
}

spec fn lie_within_a_turn(edges: [Edge]) -> Bool {
  every corner: Size { angle_sum(edges, corner) <= full_turn }
}

pub spec fn angle_sum(edges: [Edge], corner: Size) -> Int {
  edges.sum(edge => if edge.from == corner { Int(edge.angle) } else { 0 })
}

spec fn hangs_by(edges: [Edge], panel: Int, edge: Size) -> Bool {
  edge < edges.size
    and edges[edge].panel == panel
    and edges[edge].mate is some(mate)
    and mate < edges.size
    and edges[mate].panel < panel
}

// Each panel's edges are numbered on from those of the one before.
spec fn follow_on(panels: [Panel], edge_count: Int) -> Bool {
  opaque

  panels.size > 0
    and panels[0].first_edge == 0
    and panels[panels.size - 1].end() == edge_count
    and every index in 1..panels.size { panels[index].first_edge == panels[index - 1].end() }
}

// No seam touches a panel, or any later one, until the seam by which that panel was attached.
spec fn are_in_sewing_order(panels: [Panel], seams: [Seam]) -> Bool {
  opaque

  every index in 1..panels.size {
    every at, seam in seams {
      if are_below(seams[..at], panels[index].first_edge) {
        seam.first < panels[index].first_edge and seam.second <= panels[index].first_edge
      }
    }
  }
}

spec fn are_below(seams: [Seam], edge: Size) -> Bool {
  every seam in seams { seam.first < edge and seam.second < edge }
}

pub fn Shell.new(scrap: Scrap) -> Shell {
  Shell {
    panels: [Panel { shape: scrap.shape, dye: scrap.dye, first_edge: 0 }],
    edges: outline(scrap.shape, 0, 0),
    seams: [],
  }
}

pub fn Shell.is_open(self, edge: Size) -> Bool { edge < @edges.size and @edges[edge].mate is none }

pub fn Shell.panel_at(self, edge: Size) -> Panel { @panels[@edges[edge].panel] }

pub fn Shell.mate_of(self, sewn_edge: Size) -> Size {
  @edges[sewn_edge].mate else panic("the edge should be sewn")
}

pub fn Shell.corner_at(self, eyelet: Eyelet) -> Size {
  match eyelet.tip {
    :start => @edges[eyelet.edge].from
    :finish => @edges[eyelet.edge].to
  }
}

// How many degrees a corner is short of lying flat.
pub fn Shell.missing_at(self, corner: Size) -> Int {
  claim result
    == 360 - @edges.sum(edge => {
      if edge.from == corner { 180 - 360 / @panels[edge.panel].shape.sides } else { 0 }
    })

  claim result == 360 - angle_sum(@edges, corner)
  claim 0 <= result <= full_turn

  full_turn - leather_at(@edges, corner)
}

pub spec fn Shell.has_room_for(self, edge: Size, shape: Shape) -> Bool {
  @is_open(edge)
    and @panels.size < max_panels
    and angle_sum(@edges, @edges[edge].from) + shape.angle <= full_turn
    and angle_sum(@edges, @edges[edge].to) + shape.angle <= full_turn
}

pub spec fn Shell.can_join(self, a: Size, b: Size) -> Bool {
  @is_open(a) and @is_open(b) and is_fair_seam(@edges, a, b)
}

spec fn is_fair_seam(edges: [Edge], a: Size, b: Size) -> Bool {
  require a < edges.size and b < edges.size

  edges[a].panel != edges[b].panel
    and across_seam(edges, edges[a].next) != b
    and across_seam(edges, edges[b].next) != a
    and can_meet(edges, edges[a].from, edges[b].to)
    and can_meet(edges, edges[a].to, edges[b].from)
}

spec fn can_meet(edges: [Edge], corner: Size, other: Size) -> Bool {
  corner == other
    or (angle_sum(edges, corner) + angle_sum(edges, other) <= full_turn
      and no_panel_has_both(edges, corner, other))
}

spec fn no_panel_has_both(edges: [Edge], corner: Size, other: Size) -> Bool {
  every a in edges {
    every b in edges { a.panel != b.panel or a.from != corner or b.from != other }
  }
}

// `a` and `b` have become mates, and every other edge is as it was, or is new and open.
pub spec fn Shell.has_one_more_seam(self, before: Shell, a: Size, b: Size) -> Bool {
  every index, edge in @edges {
    (if index < before.edges.size { edge.panel == before.edges[index].panel })
      and if index == a {
        edge.mate == b
      } else if index == b {
        edge.mate == a
      } else if index < before.edges.size {
        edge.mate == before.edges[index].mate
      } else {
        edge.mate is none
      }
  }
}

// If both ends of `a` and `b` had already met, sewing them together has changed no corner.
spec fn keeps_corners_of_slit(edges: [Edge], a: Size, b: Size, sewn: [Edge]) -> Bool {
  require a < edges.size and b < edges.size

  if edges[a].from == edges[b].to and edges[a].to == edges[b].from {
    sewn.size == edges.size
      and (every index, edge in sewn { edge.to == edges[index].to })
      and every corner: Size { angle_sum(sewn, corner) == angle_sum(edges, corner) }
  }
}

// Sews a new panel to an open edge, by the panel's first edge.
pub fn Shell.attach(edit self, edge: Size, scrap: Scrap) {
  claim succeeds == (old self).has_room_for(edge, scrap.shape)
  claim if fails { identical(self, old self) }
  claim if succeeds {
    @panels
        == old @panels + [Panel { shape: scrap.shape, dye: scrap.dye, first_edge: old @edges.size }]
      and @seams == old @seams + [Seam { first: edge, second: old @edges.size }]
  }

  claim if succeeds { @has_one_more_seam(old self, edge, old @edges.size) }
  claim if succeeds { @edges.size == old @edges.size + scrap.shape.sides }

  if not @is_open(edge) { fail Refusal.not_open }
  if @panels.size == max_panels { fail Refusal.no_scraps }

  first_edge = @edges.size
  loose = outline(scrap.shape, @panels.size, first_edge)
  prove every corner: Size { angle_sum(@edges + loose, corner) <= full_turn } by {
    if corner < first_edge { has_no_leather(loose, corner) } else { has_no_leather(@edges, corner) }
  }

  proof loose_corners_need_no_seams(@edges, @edges + loose)
  proof loose_panel_meets_nothing(@edges, @edges + loose)
  proof loose_panel_needs_only_room(@edges, loose, edge, scrap.shape)
  @edges = joined(copy @edges + loose, edge, first_edge)
  @panels.push(Panel { shape: scrap.shape, dye: scrap.dye, first_edge })
  proof runs_are_extended(old @panels, old @edges, @panels, @edges)
  @seams.push(Seam { first: edge, second: first_edge })
  proof new_seam_is_listed(old @edges, old @seams, @edges, Seam { first: edge, second: first_edge })
  proof order_is_kept(old self, @panels, Seam { first: edge, second: first_edge })
}

// Sews two open edges together, so that the two eyelets meet.
pub fn Shell.sew(edit self, first: Eyelet, second: Eyelet) {
  claim succeeds == (first.tip != second.tip and (old self).can_join(first.edge, second.edge))
  claim if fails { identical(self, old self) }
  claim if first.tip == second.tip { fails }
  claim if succeeds {
    @panels == old @panels
      and @corner_at(first) == @corner_at(second)
      and @seams == old @seams + [Seam { first: first.edge, second: second.edge }]
  }

  claim if succeeds { @has_one_more_seam(old self, first.edge, second.edge) }
  claim if succeeds {
    keeps_corners_of_slit(old @edges, first.edge, second.edge, @edges)
  }

  claim @edges.size == old @edges.size

  if not @is_open(first.edge) or not @is_open(second.edge) { fail Refusal.not_open }
  if first.tip == second.tip { fail Refusal.twist }

  @edges = joined(@edges, first.edge, second.edge)
  @seams.push(Seam { first: first.edge, second: second.edge })
  proof new_seam_is_listed(old @edges, old @seams, @edges, Seam {
    first: first.edge,
    second: second.edge,
  })

  proof order_is_kept(old self, @panels, Seam { first: first.edge, second: second.edge })
}

// Sews two open edges together the one way that has no twist.
pub fn Shell.join(edit self, first: Size, second: Size) {
  claim succeeds == (old self).can_join(first, second)
  claim if fails { identical(self, old self) }
  claim @panels == old @panels and @edges.size == old @edges.size
  claim if succeeds {
    @seams == old @seams + [Seam { first, second }] and @has_one_more_seam(old self, first, second)
  }

  claim if succeeds { keeps_corners_of_slit(old @edges, first, second, @edges) }

  @sew(Eyelet { edge: first, tip: :finish }, Eyelet { edge: second, tip: :start })
}

pub fn Shell.dye(edit self, panel: Size, dye: Dye) { @panels[panel].dye = dye }

fn leather_at(edges: [Edge], corner: Size) -> Int {
  edges.sum(edge => if edge.from == corner { Int(edge.angle) } else { 0 })
}

// The edges of a loose panel.
fn outline(shape: Shape, panel: Size, first_edge: Size) -> List<Edge> {
  claim lie_within_a_turn(result)
  claim result.count(edge => edge.mate is none) == result.size

  List.filled_by(shape.sides, side => {
    next = if side + 1 == shape.sides { first_edge } else { first_edge + side + 1 }
    Edge { panel, next, angle: shape.angle, from: first_edge + side, to: next }
  })
}

// The edges once `a` and `b` are mates, with the start of each at the finish of the other.
fn joined(edges: [Edge], a: Size, b: Size) -> List<Edge> {
  proved require a < edges.size
    and b < edges.size
    and edges[a].mate is none
    and edges[b].mate is none
  proved require are_outlines(edges) and are_paired(edges) and are_untwisted(edges)
  proved require corners_are_named(edges) and corners_follow_seams(edges)
  proved require no_panel_meets_itself(edges)
    and have_one_gap_at_most(edges)
    and none_folds_flat(edges)
  claim succeeds == is_fair_seam(edges, a, b)
  claim if succeeds { keeps_corners_of_slit(edges, a, b, result) }
  claim if succeeds {
    are_outlines(result) and are_paired(result) and are_untwisted(result)
  }

  claim if succeeds {
    no_panel_meets_itself(result) and have_one_gap_at_most(result) and none_folds_flat(result)
  }

  claim if succeeds { corners_are_named(result) and corners_follow_seams(result) }
  claim if succeeds and lie_within_a_turn(edges) { lie_within_a_turn(result) }
  claim if succeeds {
    result.count(edge => edge.mate is none) == edges.count(edge => edge.mate is none) - 2
  }

  claim if succeeds {
    result.size == edges.size and result[a].mate == b and result[b].mate == a
  }

  claim if succeeds {
    every index, edge in edges {
      result[index].panel == edge.panel
        and result[index].next == edge.next
        and result[index].angle == edge.angle
        and (index == a or index == b or result[index].mate == edge.mate)
    }
  }

  if edges[a].panel == edges[b].panel { fail Refusal.sewn_to_itself }
  if would_fold_flat(edges, a, b) or would_fold_flat(edges, b, a) { fail Refusal.folded_flat }

  tacked = merged(edges, edges[a].from, edges[b].to)
  proof far_ends_are_unchanged(edges, a, b, tacked)
  var sewn = merged(tacked, tacked[a].to, tacked[b].from)
  sewn[a].mate = b
  sewn[b].mate = a
  prove is_joined(edges, a, b, sewn)
  proof seam_explains_corners(edges, a, b, sewn)
  proof seam_leaves_one_gap(edges, a, b, sewn)
  proof seam_folds_nothing(edges, a, b, sewn)
  sewn
}

// Whether the seam would close the corner at the finish of `a` with only two panels round it.
fn would_fold_flat(edges: [Edge], a: Size, b: Size) -> Bool {
  edges[edges[a].next].mate is some(neighbor) and edges[neighbor].next == b
}

// The edges once the corner `lost` has become part of the corner `kept`.
fn merged(edges: [Edge], kept: Size, lost: Size) -> List<Edge> {
  claim succeeds == can_meet(edges, kept, lost)
  claim if succeeds and lie_within_a_turn(edges) { lie_within_a_turn(result) }
  claim if succeeds and no_panel_meets_itself(edges) { no_panel_meets_itself(result) }

  if kept == lost { return edges }
  if share_a_panel(edges, kept, lost) { fail Refusal.sewn_to_itself }

  excess = leather_at(edges, kept) + leather_at(edges, lost) - full_turn
  if excess > 0 { fail Refusal.overlap(excess) }

  prove every corner: Size {
    angle_sum(edges.map(edge => renamed(edge, kept, lost)), corner)
      <= max(angle_sum(edges, corner), full_turn)
  } by {
    leather_is_pooled(edges, kept, lost, corner)
  }

  edges.map(edge => renamed(edge, kept, lost))
}

fn renamed(edge: Edge, kept: Size, lost: Size) -> Edge {
  Edge {
    ..edge,
    from: if edge.from == lost { kept } else { edge.from },
    to: if edge.to == lost { kept } else { edge.to },
  }
}

fn share_a_panel(edges: [Edge], corner: Size, other: Size) -> Bool {
  edges.any(a => a.from == corner and edges.any(b => b.from == other and b.panel == a.panel))
}
