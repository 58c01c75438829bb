// Takes a panel out of a shell, by sewing the rest together again without it.
import ./shell { Refusal, Shell }

// The order in which the other panels are sewn again, each given by the edge that it will hang by.
// It leaves out any that can only be reached through the removed panel.
pub fn hinges(shell: Shell, removed: Size) -> List<Size> {
  root = shell.edges.find_where(edge => edge.panel != removed) else return []
  var order: List<Size> = [root], done = 0
  var reached = Set.of([removed, shell.edges[root].panel])
  while done < order.size {
    for edge in round_from(shell, order[done]) {
      mate = shell.edges[edge].mate else continue
      if reached.add(shell.edges[mate].panel) { order.push(mate) }
    }

    done += 1
  }

  order
}

pub fn without(shell: Shell, removed: Size) -> Shell {
  if shell.panels.size == 1 { fail Refusal.last_panel }
  order = hinges(shell, removed)
  if order.size < shell.panels.size - 1 { fail Refusal.falls_apart }

  var renumbered = Map<Size, Size>()
  for new_number, edge in order.flat_map(hinge => round_from(shell, hinge)) {
    renumbered[edge] = new_number
  }

  var rest = Shell(shell.panel_at(order[0]).scrap())
  for hinge in order[1..] {
    rest.attach(renumbered[shell.mate_of(hinge)], shell.panel_at(hinge).scrap())
  }

  for seam in shell.seams {
    first = renumbered.get(seam.first) else continue
    second = renumbered.get(seam.second) else continue
    if rest.is_open(first) { rest.join(first, second) }
  }

  rest
}

// The edges of one panel, beginning with `start`.
fn round_from(shell: Shell, start: Size) -> List<Size> {
  panel = shell.panel_at(start)
  List.filled_by(
    panel.shape.sides,
    i => panel.first_edge + (start - panel.first_edge + i) % panel.shape.sides,
  )
}
