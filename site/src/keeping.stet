// What the shelf holds, and the rules by which that changes.
import json { Json }
import ./wishes { Wish }
import ./work { SavedWork }

// No kick goes farther than this, either way.
const most_paces = 30.0

pub data KeptBall { key id: Int, work: SavedWork, roundness: Int, best_paces: F64? = none }

// The higher its id, the later it was put on the shelf.
pub data KeptShell { key id: Int, work: SavedWork }

pub type Contents {
  pub readonly balls: List<KeptBall> = [],
  pub readonly unfinished: List<KeptShell> = [],
  // What was granted before a ball last left or was rated again. The balls here may grant more.
  granted: List<Wish> = [],
  next_id: Int = 0,
}
  // Unfinished work only leaves the shelf when it's taken down.
  claim every method except [take_down] {
    every shell in old @unfinished { @holds(shell.work) }
  }
  // A ball only leaves when it's given away.
  claim every method except [give_away] {
    every ball in old @balls { @has_ball(ball.work) }
  }
  // A granted wish is never taken back.
  claim every method {
    every wish: Wish {
      if (old self).has_granted(wish) { @has_granted(wish) }
    }
  }
  // Only a pumped ball grants one.
  claim every method except [keep, place_for] {
    every wish: Wish {
      if @has_granted(wish) { (old self).has_granted(wish) }
    }
  }
  // No shell is kept twice.
  claim every method {
    if are_all_different(old @unfinished) { are_all_different(@unfinished) }
  }

pub Contents is Json

spec fn are_all_different(shells: [KeptShell]) -> Bool {
  every i, a in shells {
    every j, b in shells { i == j or not a.work.is_same_shell(b.work) }
  }
}

pub fn Contents.new() -> Contents { Contents {} }

pub fn from_text(text: Str) -> Contents? {
  var contents = try json.try_decode<Contents>(text)
  contents.forget_wild_kicks()
  contents
}

// An older shelf may have a best that no kick could now match.
fn Contents.forget_wild_kicks(edit self) {
  claim @balls.size == old @balls.size and every place, ball in old @balls {
    is_wild = ball.best_paces is some(best) and best.abs() > 30.0
    identical(@balls[place], if is_wild { KeptBall { ..ball, best_paces: none } } else { ball })
  }

  for edit ball in @balls {
    if ball.best_paces is some(best) and best.abs() > most_paces { ball.best_paces = none }
  }
}

pub fn Contents.has_ball(self, work: SavedWork) -> Bool {
  @balls.any(ball => ball.work.is_same_shell(work))
}

pub fn Contents.has_granted(self, wish: Wish) -> Bool {
  @granted.has(wish) or @balls.any(ball => grants(ball.work, ball.roundness, wish))
}

fn Contents.remember_wishes(edit self) { @granted = Wish.all.filter(wish => @has_granted(wish)) }

fn grants(ball: SavedWork, roundness: Int, wish: Wish) -> Bool {
  wish.is_granted_by(ball.scraps.map(scrap => scrap.shape), roundness)
}

fn Contents.holds(self, work: SavedWork) -> Bool {
  @has_ball(work) or @unfinished.any(shell => shell.work.is_same_shell(work))
}

// Keeps a shell as the newest of the unfinished ones, unless it's here as a ball.
pub fn Contents.set_aside(edit self, work: SavedWork) {
  claim @holds(work) and identical(@balls, old @balls)

  @take_down(work)
  @put_back(KeptShell { id: @next_id, work })
  @next_id += 1
}

// Gives a shell its old place, unless it's here already.
pub fn Contents.put_back(edit self, shell: KeptShell) {
  claim @holds(shell.work) and identical(@balls, old @balls)

  if not @holds(shell.work) { @unfinished.push(shell) }
}

// Takes away that unfinished shell, and nothing else.
pub fn Contents.take_down(edit self, work: SavedWork) {
  claim identical(
    @unfinished,
    (old @unfinished).filter(shell => not shell.work.is_same_shell(work)),
  )
  claim identical(@balls, old @balls)

  @unfinished.retain(shell => not shell.work.is_same_shell(work))
}

// Keeps a ball, and how far it has been kicked if that's its best.
pub fn Contents.keep(edit self, work: SavedWork, roundness: Int, paces: F64? = none) {
  claim every wish: Wish {
    @has_granted(wish) == ((old self).has_granted(wish) or grants(work, roundness, wish))
  }

  // Every other ball stays as it was, with its own best kick.
  claim every place, ball in old @balls {
    place < @balls.size and (ball.work.is_same_shell(work) or identical(@balls[place], ball))
  }

  // A ball that's new here has a place of its own, and no kick until it's been kicked.
  claim if not (old self).has_ball(work) and paces is none {
    identical(@balls, old @balls + [KeptBall { id: old @next_id, work, roundness }])
  }

  place = @place_for(work, roundness)
  edit ball = @balls[place]
  if paces is some(latest) { ball.best_paces = max(ball.best_paces else latest, latest) }
  @take_down(work)
}

pub fn Contents.give_away(edit self, id: Int) {
  @remember_wishes()
  @balls.retain(ball => ball.id != id)
}

// Returns the ball's place on the shelf, having put it there or brought it up to date.
fn Contents.place_for(edit self, work: SavedWork, roundness: Int) -> Size {
  claim result < @balls.size
    and identical(@balls[result].work, work)
    and @balls[result].roundness == roundness

  // No ball is lost or written over by a different one, and none loses its best kick.
  claim every place, ball in old @balls {
    place < @balls.size
      and identical(@balls[place].best_paces, ball.best_paces)
      and (identical(@balls[place], ball) or (place == result and ball.work.is_same_shell(work)))
  }

  if @balls.find_where(ball => ball.work.is_same_shell(work)) is some(place) {
    @remember_wishes()
    @balls[place] = KeptBall { ..@balls[place], work, roundness }
    return place
  }

  @balls.push(KeptBall { id: @next_id, work, roundness })
  @next_id += 1
  @balls.size - 1
}
