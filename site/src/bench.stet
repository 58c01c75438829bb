// The state of the workbench: the shell, what's in the player's hand, and where it's aimed.
import storage
import extra/undo
import ./aiming { Aim, Tool }
import ./census
import ./corners
import ./drape { Drape }
import ./geometry { Pose }
import ./inflation { Inflated }
import ./leather { Dye, Scrap, Shape }
import ./moves { Move }
import ./patterns { Pattern }
import ./shelf
import ./shell { Eyelet, Refusal, Shell }
import ./sound
import ./unpicking
import ./work { SavedWork, Work, head_start }

pub type Outcome = allowed(Shell) | refused(Refusal)
pub type Sight = edge(Size) | panels(List<Size>)

// Every tab shows the same bench, since only one is kept.
live saved = storage.slot(
  "bench",
  SavedWork {},
  from_text: work.from_text,
  on.outside_change: follow_other_tab(),
)

var found = saved_work() else head_start()

pub var shell = @found.shell
pub var hung = @found.hung()
pub var pattern = @found.pattern
var work_id = @found.id
var is_pumped = @found.is_pumped
pub var history = undo.History<Work>.new(max_steps: 300)

// This counts every change to the shell, from any tab, even one that a later change takes back.
pub var changes = 0

// The last change was made with this tab's scissors.
pub var was_just_cut = false

pub var tool = Tool.scrap
pub var shape = Shape.hexagon

// Each shape keeps its own dye, so that a ball's pattern comes by itself.
pub var dyes: List<Dye> = Shape.all.map(leather.usual_dye)
var brush_dye = Dye.sky

// A mouse only borrows the aim, so that a hint survives its trip across the mat to a button.
var chosen_aim = aiming.near(@shell, @tool, none)
var hovered_aim: Aim? = none
pub live aim = if @hovered_aim is none { @chosen_aim } else { @hovered_aim }

// The eyelet that the needle has gone through, while it waits for a second.
pub var threaded: Eyelet? = none

// The view turns to keep this in sight.
pub var watched: Sight? = none

pub live scrap = Scrap { shape: @shape, dye: @dyes[Int(@shape)] }

pub live dye = if @tool == :brush { @brush_dye } else { @scrap.dye }

pub live move: Move? = match @aim {
  some(:edge(edge)) => Move.add(edge, @scrap)
  some(:corner(edge)) => Move.pinch(edge)
  some(:eyelet(second)) if @threaded is some(first) and first.edge != second.edge =>
    Move.sew(first, second)
  some(:panel(edge)) if @tool == :scissors => Move.unpick(@shell.edges[edge].panel)
  some(:panel(edge)) => Move.dye(@shell.edges[edge].panel, @brush_dye)
  else => none
}

pub live outcome: Outcome? = @move.map(
  move => Outcome.allowed(moves.apply(@shell, move)) catch refusal { Outcome.refused(refusal) }
)

live is_still = @hung.is_still()
pub live is_ball = census.is_ball(@shell)
pub live pinchable = corners.open_edges(@shell).filter(edge => aiming.can_pinch(@shell, edge))
pub live pattern_ball = @pattern?.finished()
pub live marks = if @pattern_ball is some(ball) { patterns.marks(@shell, ball) } else { none }

task save_changes {
  restart on @shell, @pattern, @is_pumped, shelf.is_unsaved

  save()
}

// A tab that has only caught up saves nothing, as the other tab may have moved on since.
fn save() {
  if is_saved() { return }

  // Until the shelf is saved, the bench's save may be the only copy of a shell that was set aside.
  shelf.save_again()
  if not shelf.is_unsaved { @saved.set(current_work().saved()) }
}

task save_settled_poses {
  run while @is_still

  settled = current_work().saved()
  @saved.change(it => if it.is_same_but_for_pattern(settled) { it.poses = settled.poses })
}

fn is_saved() -> Bool {
  is_saved_but_for_pumping() and @saved.value.is_pumped == @is_pumped
}

// The id has to match too. A swap for a shell that's just the same is still a step for Undo.
fn is_saved_but_for_pumping() -> Bool {
  @saved.value.id == @work_id and @saved.value.is_same_shell(current_work().saved())
}

// If a save is too old to say whether its ball was pumped, the shelf can tell.
fn saved_work() -> Work? {
  work = try @saved.value.restored()
  Work { ..work, is_pumped: @saved.value.is_pumped else shelf.has_ball(@saved.value) }
}

// The other tab has already seen to the shelf.
fn follow_other_tab() {
  if is_saved() { return }
  work = saved_work() else return
  if is_saved_but_for_pumping() {
    @is_pumped = work.is_pumped
  } else {
    @history.record(current_work())
    lay_out(work)
  }
}

pub fn take_up(take work: Work) {
  catch_up()
  @history.record(current_work())
  swap_for(Work { ..work, id: next_id() })
  if @tool == :scrap { offer_a_stitch() }
}

// The scrap that's in hand stays there if it will do.
fn offer_a_stitch() {
  scraps =
    Shape.all.sorted_by(it => it != @shape).map(it => Scrap { shape: it, dye: @dyes[Int(it)] })
  stitch = aiming.fitting_stitch(@shell, @marks else Map(), scraps, @aim?.nearby_edge()) else return
  prepare(stitch)
}

// A tab that was asleep may have missed another's sewing, which is what has to be kept.
pub fn catch_up() { @saved.read_again() }

// The leap is random so that two tabs don't come to the same id.
fn next_id() -> Int { @work_id + 1 + Random.below(1_000_000) }

// A swap in which the cobbler gets a copy of the shell to cut up. It takes nothing off the shelf.
pub fn hand_over() {
  @history.record(current_work())
  leaving = current_work().saved()
  if leaving.is_unfinished() { shelf.set_aside(leaving) }
  @work_id = next_id()
}

// Each shell is saved in its new place before it leaves its old one, since any save may fail.
fn swap_for(take work: Work) {
  (leaving, arriving) = (current_work().saved(), work.saved())
  if leaving.is_unfinished() { shelf.set_aside(leaving) }
  lay_out(work)
  save()
  if arriving.is_unfinished() and is_saved() and not @saved.has_failed { shelf.take_down(arriving) }
}

// Another tab may have changed the bench while this ball was on the pump.
pub fn note_pumped(ball: SavedWork) {
  if ball.is_same_shell(current_work().saved()) { @is_pumped = true }
}

pub fn begin(first: Shape, chosen: Pattern?) {
  pick_shape(first)
  take_up(Work { shell: Shell(@scrap), poses: [], pattern: chosen })
}

pub fn pick_tool(picked: Tool) {
  if @tool == picked { return }
  @tool = picked
  @threaded = none
  aim_at(aiming.near(@shell, picked, @aim?.nearby_edge()))
}

pub fn pick_shape(picked: Shape) {
  @shape = picked
  pick_tool(:scrap)
}

pub fn pick_dye(dye: Dye) {
  if @tool == :brush { @brush_dye = dye } else { @dyes[Int(@shape)] = dye }
}

pub fn aim_at(target: Aim?) {
  @chosen_aim = target
  @hovered_aim = none
}

pub fn hover_over(target: Aim?) { @hovered_aim = target }

pub fn step_aim(step: Int) { aim_and_watch(aiming.stepped(@shell, @tool, @aim, step)) }

fn aim_and_watch(target: Aim?) {
  aim_at(target)
  @watched = target.map(it => Sight.edge(it.nearby_edge()))
}

pub fn watch(panels: [Size]) { @watched = Sight.panels(panels) }

pub fn stop_watching() { @watched = none }

pub fn settle(seconds: F64) {
  if not @hung.is_still() { @hung.settle(@shell, seconds) }
}

// Hangs the shell like that, about where it is now. It's no step for Undo.
pub fn hang(poses: [Pose]) {
  @hung = Drape(@shell, geometry.moved_onto(poses, @hung.poses))
}

// Picks up and aims whatever a move takes.
pub fn prepare(planned: Move) {
  match planned {
    :add(edge, wanted) => {
      pick_shape(wanted.shape)
      aim_and_watch(Aim.edge(edge))
    }
    :pinch(edge) => {
      pick_tool(:scrap)
      aim_and_watch(Aim.corner(edge))
    }
    :sew(first, second) => {
      pick_tool(:needle)
      @threaded = first
      aim_and_watch(Aim.eyelet(second))
    }
    :unpick(panel) => {
      pick_tool(:scissors)
      aim_and_watch(Aim.panel(@shell.panels[panel].first_edge))
    }
    :dye(_, _) => panic("a plan doesn't dye")
  }
}

// Does what the player is aiming at. If it joins the last step, one Undo takes back both.
pub fn use_tool(joins_last_step: Bool = false) {
  match @outcome {
    some(:allowed(sewn)) => {
      if sewn == @shell { return }
      if not joins_last_step { @history.record(current_work()) }
      was_ball = @is_ball
      change_to(sewn)
      sound.play(if @is_ball and not was_ball { :cheer } else { :stitch })
    }
    some(:refused(_)) => refuse()
    none => if @aim is some(:eyelet(eyelet)) {
      @threaded = if @threaded is none { eyelet } else { none }
    }
  }
}

// While this runs, the page shakes its head.
pub action refuse() {
  restart if running

  sound.play(:refusal)
  await sleep(400ms)
}

// Takes on the shell that the aimed move has made.
fn change_to(take next: Shell) {
  @is_pumped = false
  match @move {
    some(:dye(_, _)) => set_shell(next)
    some(:unpick(panel)) => {
      poses = unpicking.hinges(@shell, panel).map(edge => @hung.pose_from(@shell, edge))
      lay_out(Work { ..current_work(), shell: next, poses })
      stop_watching()
      @was_just_cut = true
    }
    else => lay_out(Work { ..current_work(), shell: next }, @shell.seams.size)
  }
}

fn set_shell(take next: Shell) {
  @shell = next
  @changes += 1
  @was_just_cut = false
}

fn lay_out(take work: Work, first_new_seam: Size = 0) {
  @hung = work.hung()
  set_shell(work.shell)
  @pattern = work.pattern
  @work_id = work.id
  @is_pumped = work.is_pumped
  @threaded = none
  aim_and_watch(aiming.near(@shell, @tool, aiming.after_sewing(@shell, first_new_seam)))
}

pub fn current_work() -> Work {
  Work { shell: @shell, poses: @hung.poses, pattern: @pattern, id: @work_id, is_pumped: @is_pumped }
}

pub fn step_back() {
  var work = current_work()
  if @history.undo(edit work) { return_to(work) }
}

pub fn step_forward() {
  var work = current_work()
  if @history.redo(edit work) { return_to(work) }
}

fn return_to(take work: Work) {
  if work.id == @work_id { lay_out(work) } else { swap_for(work) }
}

// The shell with air in it, or none if it isn't a ball. If it had to be shaken out, it stays so.
pub fn inflated() -> Inflated? {
  ball = inflation.inflate(try census.as_ball(@shell), @hung)
  @hung = Drape(@shell, ball.poses)
  ball
}
