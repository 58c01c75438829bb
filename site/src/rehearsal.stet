// Tries a draft by the real rules. Each cut numbers the shell afresh, so this keeps track of names.
import ./census { Ball }
import ./moves { Move }
import ./openings { Draft }
import ./shell { Shell }
import ./unpicking

pub type Rehearsal {
  pub readonly shell: Shell,
  pub readonly moves: List<Move> = [],
  is_kept: List<Bool>,
  // What the draft calls each edge.
  names: List<Size>,
  next_name: Size,
  stitches: List<Move>,
}

pub fn Rehearsal.new(shell: Shell, draft: Draft) -> Rehearsal {
  Rehearsal {
    shell,
    is_kept: draft.is_kept,
    names: List.filled_by(shell.edges.size, edge => edge),
    next_name: shell.edges.size,
    stitches: draft.stitches,
  }
}

// Cuts out one of the panels that have to go. Returns false if there's none that can.
pub fn Rehearsal.cut_next(edit self) -> Bool {
  for panel in reverse 0..@shell.panels.size {
    if @is_kept[panel] { continue }
    rest = moves.try_apply(@shell, :unpick(panel)) else continue
    hinges = unpicking.hinges(@shell, panel)
    @is_kept = hinges.map(hinge => @is_kept[@shell.edges[hinge].panel])
    @names = hinges.flat_map(hinge => unpicking.round_from(@shell, hinge)).map(edge => @names[edge])
    @shell = rest
    @moves.push(:unpick(panel))
    return true
  }

  false
}

// Does all that's left. It's none if the rules refuse any of it, or if that makes no ball.
pub fn Rehearsal.finish(edit self) -> Ball? {
  while @cut_next() {}

  for stitch in copy @stitches {
    move = match stitch {
      :add(name, scrap) => {
        @names.extend(List.filled_by(scrap.shape.sides, side => @next_name + side))
        @next_name += scrap.shape.sides
        Move.add(try @names.find(name), scrap)
      }
      :pinch(name) => Move.pinch(try @names.find(name))
      else => panic("a draft only adds and pinches")
    }

    @shell = try moves.try_apply(@shell, move)
    @moves.push(move)
  }

  census.as_ball(@shell)
}
