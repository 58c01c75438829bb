// Counts a shell's parts, and decides whether it's a ball.
import ./shell { Shell }

pub data Census { corners: Size, seams: Size, panels: Size, open_edges: Size }

pub fn of(shell: Shell) -> Census {
  claim result.corners == Set.of(shell.edges.map(edge => edge.from)).size
  claim result.panels == shell.panels.size
  claim result.open_edges == shell.edges.count(edge => edge.mate is none)
  claim 2 * result.seams == shell.edges.size - result.open_edges

  Census {
    corners: Set.of(shell.edges.map(edge => edge.from)).size,
    seams: shell.seams.size,
    panels: shell.panels.size,
    open_edges: shell.edges.size - 2 * shell.seams.size,
  }
}

pub fn Census.euler_number(self) -> Int { Int(@corners) - @seams + @panels }

// A ball also has to be one piece, and `shell.is_one_piece` proves that every shell is.
pub fn is_ball(shell: Shell) -> Bool {
  spec is_closed = every edge in shell.edges { edge.mate is not none }
  spec corners = Set.of(shell.edges.map(edge => edge.from)).size
  claim result == (is_closed and corners - shell.edges.size / 2 + shell.panels.size == 2)

  census = of(shell)
  census.open_edges == 0 and census.euler_number() == 2
}

// A shell that has passed the test. Nothing else can be pumped up.
pub type Ball { pub readonly shell: Shell }
  claim is_ball(@shell)

pub fn as_ball(shell: Shell) -> Ball? {
  claim (result is not none) == is_ball(shell)
  claim if result is some(ball) { ball.shell == shell }

  if is_ball(shell) { Ball { shell } } else { none }
}
