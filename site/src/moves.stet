// What the player can do in one go: a stitch, and then the seams that it leaves no choice about.
import ./corners
import ./leather { Dye, Scrap, Shape }
import ./shell { Eyelet, Refusal, Shell }
import ./unpicking

// A pinch sews shut the corner at the finish of an open edge.
pub type Move =
  | add(edge: Size, scrap: Scrap)
  | pinch(edge: Size)
  | sew(first: Eyelet, second: Eyelet)
  | unpick(panel: Size)
  | dye(panel: Size, dye: Dye)

pub fn apply(shell: Shell, move: Move) -> Shell {
  var sewn = copy shell
  match move {
    :add(edge, scrap) => {
      sewn.attach(edge, scrap)
      if as_lid(sewn, corners.opening(shell, edge)) is some(closed) { sewn = closed }
    }
    :pinch(edge) => pinch(edit sewn, edge)
    :sew(first, second) => sewn.sew(first, second)
    :unpick(panel) => sewn = unpicking.without(shell, panel)
    :dye(panel, dye) => sewn.dye(panel, dye)
  }

  while close_cramped_corner(edit sewn) or close_slit(edit sewn) {}
  sewn
}

pub fn try_apply(shell: Shell, move: Move) -> Shell? {
  some(apply(shell, move)) catch _ { none }
}

fn pinch(edit shell: Shell, edge: Size) {
  if not shell.is_open(edge) { fail Refusal.not_open }
  next = corners.next_open(shell, edge)
  shell.join(edge, next)
}

// The shell with its newest panel sewn all round, if that panel is just the size of the opening.
fn as_lid(shell: Shell, opening: [Size]) -> Shell? {
  lid = shell.panels[shell.panels.size - 1]
  if lid.shape.sides != opening.size { return none }

  var closed = shell
  for side in 1..opening.size {
    closed.join(lid.first_edge + side, opening[opening.size - side]) catch _ { return none }
  }

  closed
}

// A gap that's too narrow even for a triangle can only ever be sewn shut.
fn close_cramped_corner(edit shell: Shell) -> Bool {
  rim = corners.on_rim(shell)
  gap = rim.first_where(corner => corner.missing < Shape.triangle.angle)?.gap else return false
  shell.join(gap.arriving, gap.leaving)
  true
}

// A slit is an opening with only two edges.
fn close_slit(edit shell: Shell) -> Bool {
  for edge in corners.open_edges(shell) {
    other = corners.next_open(shell, edge)
    if corners.next_open(shell, other) != edge { continue }
    shell.join(edge, other) catch _ { continue }
    return true
  }

  false
}
