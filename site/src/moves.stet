// What the player can do in one go: a stitch, and then the seams that it leaves no choice about.
import ./corners
import ./leather { Dye, Scrap, Shape }
import ./shell { Eyelet, Panel, Refusal, Seam, Shell, angle_sum }
import ./unpicking

// A pinch sews shut the corner at the finish of an open edge.
pub type Move =
  | add(edge: Size, scrap: Scrap)
  | pinch(edge: Size)
  | sew(first: Eyelet, second: Eyelet)
  | unpick(panel: Size)
  | dye(panel: Size, dye: Dye)

pub fn apply(shell: Shell, move: Move) -> Shell {
  claim if move is :sew(first, second) and first.tip == second.tip { fails }
  claim if succeeds { is_fair(shell, move) and is_carried_out(shell, move, result) }
  claim if succeeds { has_room_in_every_gap(result) }

  // The seams that follow a move can only have it refused if it left a gap under 60 degrees.
  claim if begun(shell, move) returns sewn and has_room_in_every_gap(sewn) { succeeds }

  var sewn = begun(shell, move)
  add_forced_seams(edit sewn)
  sewn
}

pub fn try_apply(shell: Shell, move: Move) -> Shell? {
  some(apply(shell, move)) catch _ { none }
}

// The corner at the finish of that edge can be sewn shut, or be given one more panel. A search
// breaks ties by this order.
pub fn choices_at(edge: Size) -> List<Move> {
  var choices = Shape.all.map(shape => Move.add(edge, leather.usual_scrap(shape)))
  choices.push(:pinch(edge))
  choices.reversed()
}

spec fn is_fair(shell: Shell, move: Move) -> Bool {
  match move {
    :add(edge, scrap) => shell.has_room_for(edge, scrap.shape)
    :pinch(edge) => shell.is_open(edge) and shell.can_join(edge, corners.next_open(shell, edge))
    :sew(first, second) => first.tip != second.tip and shell.can_join(first.edge, second.edge)
    :unpick(panel) => unpicking.without(shell, panel) returns _
    :dye(_, _) => true
  }
}

// The move has done what was asked, and has changed no other panel and undone no other seam.
spec fn is_carried_out(shell: Shell, move: Move, after: Shell) -> Bool {
  match move {
    :add(edge, scrap) => {
      first_edge = shell.edges.size
      after.panels == shell.panels + [Panel { shape: scrap.shape, dye: scrap.dye, first_edge }]
        and has_next_seam(shell, edge, first_edge, after)
    }
    :pinch(edge) => after.panels == shell.panels
      and has_next_seam(shell, edge, corners.next_open(shell, edge), after)
    :sew(first, second) =>
      after.panels == shell.panels and has_next_seam(shell, first.edge, second.edge, after)
    :unpick(panel) => unpicking.without(shell, panel) returns rest and is_sewn_further(rest, after)
    :dye(panel, dye) => panel < shell.panels.size
      and after.panels == shell.panels.with_item_at(panel, Panel { ..shell.panels[panel], dye })
      and shell.seams.is_prefix_of(after.seams)
  }
}

spec fn has_next_seam(before: Shell, first: Size, second: Size, after: Shell) -> Bool {
  (before.seams + [Seam { first, second }]).is_prefix_of(after.seams)
}

spec fn is_sewn_further(before: Shell, after: Shell) -> Bool {
  after.panels == before.panels and before.seams.is_prefix_of(after.seams)
}

// The player is never left with a gap that even a triangle won't go into.
spec fn has_room_in_every_gap(shell: Shell) -> Bool {
  every edge in shell.edges {
    if edge.mate is none { angle_sum(shell.edges, edge.to) + 60 <= 360 }
  }
}

// The shell after the move itself.
fn begun(shell: Shell, move: Move) -> Shell {
  claim succeeds == is_fair(shell, move)
  claim if succeeds { is_carried_out(shell, move, result) }

  var sewn = copy shell
  match move {
    :add(edge, scrap) => {
      sewn.attach(edge, scrap)
      if as_lid(sewn, corners.opening(shell, edge)) is some(closed) { sewn = closed }
    }
    :pinch(edge) => pinch(edit sewn, edge)
    :sew(first, second) => sewn.sew(first, second)
    :unpick(panel) => sewn = unpicking.without(shell, panel)
    :dye(panel, dye) => sewn.dye(panel, dye)
  }

  sewn
}

fn add_forced_seams(edit shell: Shell) {
  claim if succeeds {
    is_sewn_further(old shell, shell) and has_room_in_every_gap(shell)
  }

  claim if has_room_in_every_gap(old shell) { succeeds }

  while close_cramped_corner(edit shell) or close_slit(edit shell) {
    invariant if has_room_in_every_gap(old shell) { has_room_in_every_gap(shell) }
  }
}

fn pinch(edit shell: Shell, edge: Size) {
  if not shell.is_open(edge) { fail Refusal.not_open }
  next = corners.next_open(shell, edge)
  shell.join(edge, next)
}

// The shell with its newest panel sewn all round, if that panel is just the size of the opening.
fn as_lid(shell: Shell, opening: [Size]) -> Shell? {
  claim if result is some(lidded) { is_sewn_further(shell, lidded) }

  lid = shell.panels[shell.panels.size - 1]
  if lid.shape.sides != opening.size { return none }

  var closed = shell
  for side in 1..opening.size {
    closed.join(lid.first_edge + side, opening[opening.size - side]) catch _ { return none }
  }

  closed
}

// A gap that's too narrow even for a triangle can only ever be sewn shut.
fn close_cramped_corner(edit shell: Shell) -> Bool {
  claim is_sewn_further(old shell, shell)
  claim has_room_in_every_gap(old shell) == (succeeds and not result)
  claim if succeeds and not result { identical(shell, old shell) }

  rim = corners.on_rim(shell)
  gap = rim.first_where(corner => corner.missing < Shape.triangle.angle)?.gap else return false
  shell.join(gap.arriving, gap.leaving)
  true
}

// A slit is an opening with only two edges.
fn close_slit(edit shell: Shell) -> Bool {
  claim is_sewn_further(old shell, shell)
  claim if has_room_in_every_gap(old shell) { has_room_in_every_gap(shell) }

  for edge in corners.open_edges(shell) {
    other = corners.next_open(shell, edge)
    if corners.next_open(shell, other) != edge { continue }
    shell.join(edge, other) catch _ { continue }
    return true
  }

  false
}
