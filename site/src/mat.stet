// The cutting mat: the canvas on which the shell is turned, pointed at and sewn.
import browser
import vectors { vec2, vec3 }
import extra/gestures
import ./aiming { Aim }
import ./bench
import ./camera { Camera }
import ./canvas { Pen }
import ./cobbler
import ./corners
import ./drape
import ./geometry { Pose, V2 }
import ./hand
import ./moves { Move }
import ./paint_shell
import ./paint_tools
import ./scene
import ./shell { Eyelet }

var camera = Camera { turn: geometry.spun(geometry.no_turn, vec3(-0.25, -0.3, 0.0)) }
var size: V2 = vec2(800.0, 600.0)
var pointers = gestures.Pointers.new()

// The panel in the player's hand, which is always on its way to `resting_place`.
var held: Pose? = none
var is_stale = true

live aimed_corners = hand.aim?.corners(bench.shell) else []

live needled: List<Eyelet> = match (hand.aim, hand.threaded) {
  (some(:eyelet(aimed)), some(threaded)) => [aimed, threaded]
  (some(:eyelet(aimed)), none) => [aimed]
  else => []
}

live seen = scene.of(
  bench.shell,
  bench.hung,
  @camera,
  @size,
  aimed: @aimed_corners,
  needled: @needled,
  crossed: cobbler.crosses,
)

live points = bench.hung.points(bench.shell)

// An open shell needs room round it for the next panel.
live margin = if corners.open_edges(bench.shell).is_empty() { 0.4 } else { 0.9 }
live is_refused = hand.outcome is some(:refused(_))

live resting_place: Pose? = match (hand.move, hand.outcome) {
  (some(:add(_, _)), some(:allowed(sewn))) => drape.next_pose(sewn, bench.hung.poses)
  (some(:add(edge, scrap)), _) =>
    drape.hinged(bench.shell, bench.hung.poses, edge, scrap.shape, 0.0)
  else => none
}

live label = match cobbler.crosses.size {
  0 => "The shell"
  else => "The shell, with {cobbler.crosses.size.with_noun("chalk cross", "chalk crosses")}"
}

pub view Mat() {
  <canvas
    class="mat"
    role="img"
    aria-label={@label}
    on.mount={await canvas.animate(element, frame => show_frame(frame))}
    on.pointerdown={if event.button == 0 { @pointers.press(event) }}
    on.pointermove={follow_pointer(event)}
    on.pointerup={if @pointers.lift(event) { tap(event) }}
    on.pointerleave={hand.hover_over(none)}
    on.pointercancel={@pointers.cancel(event)}
    on.wheel.prevent={zoom_by(gestures.wheel(event, always_zooms: true).scale)}
  ></canvas>
}

pub fn zoom_by(factor: F64) { @camera.zoom_by(factor) }

pub fn drag(by: V2) {
  hand.stop_watching()
  @camera.drag(by.x, by.y)
}

fn follow_pointer(event: PointerEvent) {
  if @pointers.move(event) is some(motion) {
    drag(vec2(motion.dx, motion.dy))
    zoom_by(motion.scale)
  } else if @pointers.count() == 0 and target_of(event) is some(target) {
    hand.hover_over(target)
  }
}

// Nothing is sewn that wasn't shown first. A finger can't hover, so its first tap only aims.
fn tap(event: PointerEvent) {
  target = target_of(event) else return
  if hand.aim == target { use_tool_once() } else { hand.aim_at(target) }
}

// The second half of a double click would land on whatever the first had left under the pointer.
action use_tool_once() {
  skip if running

  hand.use_tool()
  await sleep(300ms)
}

fn target_of(event: PointerEvent) -> Aim? {
  pointer = vec2(event.x, event.y)
  if aiming.under_pointer(bench.shell, @seen, hand.tool, pointer) is some(target) { return target }
  if held_face() is some(face) and face.covers(pointer) { hand.aim } else { none }
}

fn held_face() -> scene.Face? {
  pose = try @held
  corners =
    List.filled_by(hand.shape.sides, i => pose.transform_point(geometry.flat_corner(hand.shape, i)))
  scene.face(corners, pose, hand.scrap.dye, @camera, @size)
}

fn show_frame(frame: canvas.Frame) {
  @size = frame.size
  bench.settle(frame.seconds)
  move_camera(1.0 - (-6.0 * frame.seconds).exp())
  move_hand(1.0 - (-18.0 * frame.seconds).exp())
  if @is_stale or frame.was_wiped { paint(frame.pen) }
  @is_stale = false
}

task notice_changes {
  restart on @seen, @held, hand.aim, hand.move, bench.marks, hand.threaded, cobbler.crosses

  @is_stale = true
}

fn move_hand(fraction: F64) {
  match (@held, @resting_place) {
    (some(now), some(goal)) => if not geometry.are_close(now, goal) {
      @held = geometry.between(now, goal, fraction)
    }
    else => @held = @resting_place
  }
}

fn move_camera(fraction: F64) {
  var goal = @camera.framing(@points, @margin)
  goal.turn = match hand.watched {
    some(:edge(edge)) => @camera.turn_toward(bench.hung.best_view_of(bench.shell, edge), 0.55)
    some(:panels(panels)) => {
      facing = geometry.mean(panels.map(panel => bench.hung.normal(panel)))
      @camera.turn_toward(facing.normalize_or_zero(), 0.3)
    }
    none => goal.turn
  }

  if not @camera.is_close_to(goal) { @camera = @camera.toward(goal, fraction) }
}

fn paint(pen: Pen) {
  pen.clear_rect(0, 0, @size.x, @size.y)
  paint_shell.panels(pen, bench.shell, @seen)
  if bench.marks is some(marks) { paint_tools.chalk_marks(pen, bench.shell, @seen, marks) }
  for panel in cobbler.crosses {
    strokes = @seen.cross_on(panel, bench.hung.poses[panel], @camera, @size)
    paint_tools.chalk_cross(pen, strokes, @seen.scale)
  }

  if hand.move is some(move) { paint_move(pen, move) }
  paint_shell.tags(pen, @seen, bench.pinchable)
  if hand.aim is some(:eyelet(aimed)) {
    paint_tools.eyelets(pen, bench.shell, @seen, aimed, hand.threaded)
  }
}

fn paint_move(pen: Pen, move: Move) {
  match move {
    :add(edge, _) => if held_face() is some(face) {
      paint_tools.held_panel(pen, @seen, face, edge, @is_refused)
    }
    :pinch(edge) => paint_tools.pinch(pen, bench.shell, @seen, edge, @is_refused)
    :sew(first, second) => paint_tools.loose_threads(pen, @seen, first, second, @is_refused)
    :unpick(panel) | :dye(panel, _) =>
      paint_tools.dashed_outline(pen, @seen.faces[panel], @is_refused)
  }
}
