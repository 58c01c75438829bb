// The work that's on the bench, and how its leather hangs.
import ./aiming
import ./census
import ./corners
import ./drape { Drape }
import ./geometry { Pose }
import ./inflation { Inflated }
import ./moves { Move }
import ./patterns
import ./shell { Shell }
import ./unpicking
import ./work { SavedWork, Work, head_start }

// The leather moves in every frame, so that's kept apart, and these poses are only where it began.
var laid = head_start()
pub var hung = @laid.hung()

// The work as it is now, to be saved or brought back by Undo.
pub live current = Work { ..@laid, poses: @hung.poses }

pub live shell = @laid.shell
pub live pattern = @laid.pattern
pub live is_pumped = @laid.is_pumped

// This counts every change to the shell, from any tab, even one that a later change takes back.
pub var changes = 0

// The last change was made with this tab's scissors.
pub var was_just_cut = false

pub live is_still = @hung.is_still()
pub live is_ball = census.is_ball(@shell)
pub live pinchable = corners.open_edges(@shell).filter(edge => aiming.can_pinch(@shell, edge))
pub live pattern_ball = @pattern?.finished()
pub live marks = if @pattern_ball is some(ball) { patterns.marks(@shell, ball) } else { none }

// Puts this in place of whatever is here. Undo and the shelf are for the caller to see to.
pub fn replace_work(take next: Work) {
  @hung = next.hung()
  @laid = next
  @changes += 1
  @was_just_cut = false
}

// Takes the work on by one move, which has made the shell `sewn`.
pub fn make_move(move: Move, take sewn: Shell) {
  var next = Work { ..@current, shell: sewn, is_pumped: false }
  if move is :unpick(panel) {
    next.poses = unpicking.hinges(@shell, panel).map(edge => @hung.pose_from(@shell, edge))
  }

  // Dyeing doesn't disturb the leather.
  if move is not :dye(_, _) { @hung = next.hung() }
  @laid = next
  @changes += 1
  @was_just_cut = move is :unpick(_)
}

// From now on, the shell that's here counts as another piece of work. The leap is random so that
// two tabs don't come to the same id.
pub fn give_new_id() { @laid.id += 1 + Random.below(1_000_000) }

pub fn set_pumped(is_pumped: Bool) { @laid.is_pumped = is_pumped }

// Another tab may have changed the bench while this ball was on the pump.
pub fn note_pumped(ball: SavedWork) {
  if ball.is_same_shell(@current.saved()) { set_pumped(true) }
}

pub fn settle(seconds: F64) {
  if not @hung.is_still() { @hung.settle(@shell, seconds) }
}

// Hangs the shell like that, about where it is now. It's no step for Undo.
pub fn hang(poses: [Pose]) {
  @hung = Drape(@shell, geometry.moved_onto(poses, @hung.poses))
}

// The shell with air in it, or none if it isn't a ball. If it had to be shaken out, it stays so.
pub fn inflated() -> Inflated? {
  ball = inflation.inflate(try census.as_ball(@shell), @hung)
  @hung = Drape(@shell, ball.poses)
  ball
}
