// The cobbler's searches, which run as Wasm in a worker. A Shell can't be passed in, so its save
// is.
import ./census
import ./drape { Drape }
import ./moves { Move }
import ./rescue
import ./rounding { Alteration }
import ./work { SavedWork }

export fn rescue_moves(saved: SavedWork) -> List<Move>? {
  work = saved.restored() else panic("a shell on the bench can be sewn again")
  rescue.moves_for(work.shell, work.pattern?.finished())
}

export fn alteration(saved: SavedWork) -> Alteration? {
  work = saved.restored() else panic("a shell on the bench can be sewn again")
  rounding.alteration(try census.as_ball(work.shell), Drape(work.shell, work.poses))
}
