// What's in the player's hand, where it's aimed, and using it on the shell.
import ./aiming { Aim, Tool }
import ./bench
import ./history
import ./leather { Dye, Scrap, Shape }
import ./moves { Move }
import ./shell { Eyelet, Refusal, Shell }
import ./sound

pub type Outcome = allowed(Shell) | refused(Refusal)
pub type Sight = edge(Size) | panels(List<Size>)

pub var tool = Tool.scrap
pub var shape = Shape.hexagon

// Each shape keeps its own dye, so that a ball's pattern comes by itself.
pub var dyes: List<Dye> = Shape.all.map(leather.usual_dye)
var brush_dye = Dye.sky

// A mouse only borrows the aim, so that a hint survives its trip across the mat to a button.
var chosen_aim: Aim? = none
var hovered_aim: Aim? = none
pub live aim = if @hovered_aim is none { @chosen_aim } else { @hovered_aim }

// The eyelet that the needle has gone through, while it waits for a second.
pub var threaded: Eyelet? = none

// The view turns to keep this in sight.
pub var watched: Sight? = none

pub live scrap = Scrap { shape: @shape, dye: @dyes[Int(@shape)] }

pub live dye = if @tool == :brush { @brush_dye } else { @scrap.dye }

pub live move: Move? = match @aim {
  some(:edge(edge)) => Move.add(edge, @scrap)
  some(:corner(edge)) => Move.pinch(edge)
  some(:eyelet(second)) if @threaded is some(first) and first.edge != second.edge =>
    Move.sew(first, second)
  some(:panel(edge)) if @tool == :scissors => Move.unpick(bench.shell.edges[edge].panel)
  some(:panel(edge)) => Move.dye(bench.shell.edges[edge].panel, @brush_dye)
  else => none
}

pub live outcome: Outcome? = @move.map(
  move => Outcome.allowed(moves.apply(bench.shell, move)) catch refusal { Outcome.refused(refusal) }
)

pub fn pick_tool(picked: Tool) {
  if @tool == picked { return }
  @tool = picked
  @threaded = none
  aim_at(aiming.near(bench.shell, picked, @aim?.nearby_edge()))
}

pub fn pick_shape(picked: Shape) {
  @shape = picked
  pick_tool(:scrap)
}

pub fn pick_dye(dye: Dye) {
  if @tool == :brush { @brush_dye = dye } else { @dyes[Int(@shape)] = dye }
}

pub fn aim_at(target: Aim?) {
  @chosen_aim = target
  @hovered_aim = none
}

pub fn hover_over(target: Aim?) { @hovered_aim = target }

pub fn step_aim(step: Int) {
  aim_and_watch(aiming.stepped(bench.shell, @tool, @aim, step))
}

// The page opens with this aim, and without turning the view to it.
pub fn aim_at_first_edge() { aim_at(aiming.near(bench.shell, @tool, none)) }

// Aims at where to carry on. This has to follow any change to the shell's panels or seams, since
// the old aim and the thread name edges that may have gone.
pub fn aim_afresh(first_new_seam: Size = 0) {
  @threaded = none
  aim_and_watch(aiming.near(bench.shell, @tool, aiming.after_sewing(bench.shell, first_new_seam)))
}

fn aim_and_watch(target: Aim?) {
  aim_at(target)
  @watched = target.map(it => Sight.edge(it.nearby_edge()))
}

pub fn watch(panels: [Size]) { @watched = Sight.panels(panels) }

pub fn stop_watching() { @watched = none }

// If a scrap is in hand, this finds a stitch that fits. That scrap stays there if it will do.
pub fn offer_a_stitch() {
  if @tool != :scrap { return }
  scraps =
    Shape.all.sorted_by(it => it != @shape).map(it => Scrap { shape: it, dye: @dyes[Int(it)] })
  stitch = aiming.fitting_stitch(bench.shell, bench.marks else Map(), scraps, @aim?.nearby_edge())
    else return
  prepare(stitch)
}

// Picks up and aims whatever a move takes.
pub fn prepare(planned: Move) {
  match planned {
    :add(edge, wanted) => {
      pick_shape(wanted.shape)
      aim_and_watch(Aim.edge(edge))
    }
    :pinch(edge) => {
      pick_tool(:scrap)
      aim_and_watch(Aim.corner(edge))
    }
    :sew(first, second) => {
      pick_tool(:needle)
      @threaded = first
      aim_and_watch(Aim.eyelet(second))
    }
    :unpick(panel) => {
      pick_tool(:scissors)
      aim_and_watch(Aim.panel(bench.shell.panels[panel].first_edge))
    }
    :dye(_, _) => panic("a plan doesn't dye")
  }
}

// Does what the player is aiming at. If it joins the last step, one Undo takes back both.
pub fn use_tool(joins_last_step: Bool = false) {
  match (@move, @outcome) {
    (some(move), some(:allowed(sewn))) => {
      if sewn == bench.shell { return }
      if not joins_last_step { history.begin_step() }
      make(move, sewn)
    }
    (_, some(:refused(_))) => refuse()
    else => if @aim is some(:eyelet(eyelet)) {
      @threaded = if @threaded is none { eyelet } else { none }
    }
  }
}

fn make(move: Move, take sewn: Shell) {
  (was_ball, first_new_seam) = (bench.is_ball, bench.shell.seams.size)
  bench.make_move(move, sewn)
  match move {
    :dye(_, _) => {}
    :unpick(_) => {
      aim_afresh()
      stop_watching()
    }
    :add(_, _) | :pinch(_) | :sew(_, _) => aim_afresh(first_new_seam: first_new_seam)
  }

  sound.play(if bench.is_ball and not was_ball { :cheer } else { :stitch })
}

// While this runs, the page shakes its head.
pub action refuse() {
  restart if running

  sound.play(:refusal)
  await sleep(400ms)
}
