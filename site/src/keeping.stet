// What the shelf holds, and the rules by which that changes.
import json { Json }
import ./work { SavedWork }

pub data KeptBall { key id: Int, work: SavedWork, roundness: Int, best_paces: F64? = none }

pub data Contents { balls: List<KeptBall> = [], next_id: Int = 0 }
pub Contents is Json

// Returns the ball's place on the shelf, having put it there or brought it up to date.
pub fn Contents.place_for(edit self, work: SavedWork, roundness: Int) -> Size {
  claim result < @balls.size
    and identical(@balls[result].work, work)
    and @balls[result].roundness == roundness

  // No ball is lost or written over by a different one, and none loses its best kick.
  claim every place, ball in old @balls {
    place < @balls.size
      and identical(@balls[place].best_paces, ball.best_paces)
      and (identical(@balls[place], ball)
        or (place == result and ball.work.scraps == work.scraps and ball.work.seams == work.seams))
  }

  if @balls.find_where(ball => ball.work.is_sewn_like(work)) is some(place) {
    @balls[place] = KeptBall { ..@balls[place], work, roundness }
    return place
  }

  @balls.push(KeptBall { id: @next_id, work, roundness })
  @next_id += 1
  @balls.size - 1
}
