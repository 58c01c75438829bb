// Shells for the tests, sewn a seam at a time.
import math
import random
import ./aiming
import ./census
import ./corners
import ./drape { Drape }
import ./geometry
import ./inflation { Inflated }
import ./keeping { Contents }
import ./leather { Dye, Scrap, Shape }
import ./moves { Move }
import ./patterns { Pattern }
import ./planner
import ./shell { Eyelet, Shell }
import ./work { Work }

pub fn start(edge: Size) -> Eyelet { Eyelet { edge, tip: :start } }
pub fn finish(edge: Size) -> Eyelet { Eyelet { edge, tip: :finish } }

// Panels round corner 0. The gap is between edge 0, which starts there, and the last edge.
pub fn fan_of(shapes: [Shape]) -> Shell {
  var shell = Shell(Scrap { shape: shapes[0] })
  for shape in shapes[1..] { shell.attach(shell.edges.size - 1, Scrap { shape }) }
  shell
}

// Squares in a row. Its two ends are edge 0 and the last edge but one.
pub fn strip(length: Size) -> Shell {
  var shell = Shell(Scrap { shape: :square })
  for _ in 1..length { shell.attach(shell.edges.size - 2, Scrap { shape: :square }) }
  shell
}

// One ring of that many squares, which is open at both ends.
// One rim has edges 1, 5, 9 and so on, and the other has 3, 7, 11 and so on.
pub fn open_tube(squares: Size) -> Shell {
  var shell = strip(squares)
  shell.sew(start(0), finish(shell.edges.size - 2))
  shell
}

pub fn cube() -> Shell {
  var shell = open_tube(4)
  shell.attach(1, Scrap { shape: :square })
  shell.attach(3, Scrap { shape: :square })
  seams: List<(Size, Size)> = [(17, 13), (18, 9), (19, 5), (21, 7), (22, 11), (23, 15)]
  for (a, b) in seams { shell.sew(start(a), finish(b)) }
  shell
}

// Three rings of three squares, with the last ring sewn to the first.
pub fn doughnut() -> Shell {
  var shell = open_tube(3)
  rims: List<Size> = [1, 5, 9, 14, 18, 22]
  for edge in rims { shell.attach(edge, Scrap { shape: :square }) }
  seams: List<(Size, Size)> = [
    (15, 17), (19, 21), (23, 13), (27, 29), (31, 33), (35, 25), (26, 3), (30, 7), (34, 11),
  ]
  for (a, b) in seams { shell.sew(start(a), finish(b)) }
  shell
}

// Moves that someone might make from a single square, with no plan at all. Someone who's careful
// undoes any move after which the cobbler can't see how to finish.
pub fn doodle(seed: Size, tries: Size, is_careful: Bool = false) -> List<Move> {
  var rng = random.new(u64(seed)), shell = strip(1), made = List<Move>()
  for _ in 0..tries {
    rim = corners.open_edges(shell)
    if rim.is_empty() { break }
    move = moves.choices_at(rim[rng.below(rim.size)])[rng.below(5)]
    next = moves.try_apply(shell, move) else continue
    if is_careful and planner.plan(next, none) is none { continue }
    shell = next
    made.push(move)
  }

  made
}

// A shell of that many panels, sewn with no plan and never closed.
pub fn tangle(panels: Size, seed: Size) -> Shell {
  var rng = random.new(u64(seed)), shell = strip(1)
  for _ in 0..20_000 {
    if shell.panels.size == panels { return shell }
    rim = corners.open_edges(shell)
    move = moves.choices_at(rim[rng.below(rim.size)])[rng.below(5)]
    next = moves.try_apply(shell, move) else continue
    if corners.open_edges(next).size > 8 or next.panels.size < 4 { shell = next }
  }

  panic("the tangle has stopped growing")
}

// What comes of pressing Stitch again and again, with one shape in hand.
pub fn sheet(shape: Shape, panels: Size) -> Shell {
  var shell = Shell(Scrap { shape }), first_new_seam = 0
  while shell.panels.size < panels {
    edge = aiming.after_sewing(shell, first_new_seam) else panic("the sheet has closed")
    first_new_seam = shell.seams.size
    shell = moves.apply(shell, :add(edge, Scrap { shape }))
  }

  shell
}

// A pattern's ball, with five triangles in place of its first panel, which is a pentagon.
pub fn with_bump(pattern: Pattern) -> Shell {
  var shell = moves.apply(pattern.finished(), :unpick(0))
  for _ in 0..5 {
    gap = corners.tightest(shell)?.gap else panic("the hole has closed")
    shell = moves.apply(shell, :add(gap.arriving, leather.usual_scrap(:triangle)))
  }

  shell
}

pub fn followed(take shell: Shell, steps: [Move]) -> Shell {
  for move in steps { shell = moves.apply(shell, move) }
  shell
}

// A move with any tool. Its numbers pick from whatever the shell has when it's tried.
pub type Try =
  | add(u8, Shape)
  | pinch(u8)
  | sew(u8, u8)
  | sew_nearby(u8, u8)
  | twist(u8, u8)
  | unpick(u8)
  | dye(u8, Dye)

pub fn Try.on(self, shell: Shell) -> Move {
  // A closed shell has only sewn edges to offer, and has to refuse them.
  rim = corners.open_edges(shell)
  edges = if rim.is_empty() { shell.seams.map(seam => seam.first) } else { rim }
  match self {
    :add(n, shape) => :add(edges[n % edges.size], Scrap { shape })
    :pinch(n) => :pinch(edges[n % edges.size])
    :sew(a, b) => :sew(start(edges[a % edges.size]), finish(edges[b % edges.size]))
    :sew_nearby(n, ahead) =>
      :sew(finish(edges[n % edges.size]), start(edges[(Int(n) + 2 + ahead % 5) % edges.size]))
    :twist(a, b) => :sew(start(edges[a % edges.size]), start(edges[b % edges.size]))
    :unpick(n) => :unpick(n % shell.panels.size)
    :dye(n, dye) => :dye(n % shell.panels.size, dye)
  }
}

pub fn random_tries(seed: Size, count: Size) -> List<Try> {
  var rng = random.new(u64(seed)), tries = List<Try>()
  for _ in 0..count {
    (a, b) = (u8(rng.below(256)), u8(rng.below(256)))
    tries.push(match rng.below(12) {
      0..=3 => :add(a, Shape.all[b % Shape.all.size])
      4..=5 => :pinch(a)
      6 => :sew(a, b)
      7 => :sew_nearby(a, b)
      8 => :twist(a, b)
      9..=10 => :unpick(a)
      else => :dye(a, Dye.all[b % Dye.all.size])
    })
  }

  tries
}

// Shells to try moves on, some of which random moves would seldom make.
pub type Start = panel(Shape) | tube | doughnut | pattern(Pattern)

pub fn every_start() -> List<Start> {
  Shape.all.map(it => Start.panel(it))
    + [Start.tube, Start.doughnut]
    + Pattern.all.map(it => Start.pattern(it))
}

pub fn Start.shell(self) -> Shell {
  match self {
    :panel(shape) => Shell(Scrap { shape })
    :tube => open_tube(5)
    :doughnut => doughnut()
    :pattern(pattern) => pattern.finished()
  }
}

// Each shell that the tries pass through.
pub fn Start.shells_after(self, tries: [Try]) -> List<Shell> {
  var shell = @shell()
  var shells: List<Shell> = [shell]
  for attempt in tries {
    shell = moves.try_apply(shell, attempt.on(shell)) else continue
    shells.push(shell)
  }

  shells
}

pub fn pumped_from(shell: Shell, take hung: Drape) -> Inflated {
  inflation.inflate(census.as_ball(shell) else panic("only a ball can be pumped"), hung)
}

pub fn pumped(pattern: Pattern) -> Inflated {
  shell = pattern.finished()
  pumped_from(shell, drape.wrapped(shell))
}

// Work that hangs as it would if it had all been sewn in an instant.
pub fn grown_work(shell: Shell, pattern: Pattern? = none) -> Work {
  Work { poses: drape.grown(shell, []).poses, shell, pattern }
}

// A ball that already hangs round, and right side out.
pub fn wrapped_work(ball: Shell, pattern: Pattern? = none) -> Work {
  Work { poses: drape.wrapped(ball).poses, shell: ball, pattern }
}

pub fn pattern_work(pattern: Pattern) -> Work { wrapped_work(pattern.finished(), pattern: pattern) }

// A shelf whose balls are all rated 80%. The last of the unfinished shells is the newest.
pub fn shelf_of(balls: [Pattern], unfinished: [Work]) -> Contents {
  var contents = Contents()
  for pattern in balls { contents.keep(pattern_work(pattern).saved(), 80) }
  for work in unfinished { contents.set_aside(work.saved()) }
  contents
}

// Makes the moves that many seconds apart, and stops the moment that the last is made.
pub fn sewn(take shell: Shell, steps: [Move], pause: F64) -> Work {
  var hung = drape.grown(shell, [])
  for move in steps {
    hung.settle(shell, pause)
    shell = moves.apply(shell, move)
    hung = drape.grown(shell, hung.poses)
  }

  Work { shell, poses: hung.poses, pattern: none }
}

// Makes the moves that many seconds apart, and pumps up the ball that they end in.
pub fn pumped_after(take shell: Shell, steps: [Move], pause: F64) -> Inflated {
  work = sewn(shell, steps, pause)
  var hung = Drape(work.shell, work.poses)
  hung.settle(work.shell, pause)
  pumped_from(work.shell, hung)
}

// A long ball: that many rings of squares, with a lid of that shape at each end. It's sewn slowly
// enough to hang straight.
pub fn lidded_tube(lid: Shape, rings: Size) -> Work {
  var shell = Shell(Scrap { shape: lid })
  var hung = drape.grown(shell, [])
  for _ in 0..rings {
    first = shell.edges.size
    for edge in corners.open_edges(shell) { shell.attach(edge, Scrap { shape: :square }) }
    for square in 0..lid.sides {
      side = first + 4 * square + 3
      shell.join(side, corners.next_open(shell, side))
    }

    hung = drape.grown(shell, hung.poses)
    hung.settle(shell, 2.0)
  }

  shell = moves.apply(shell, :add(corners.open_edges(shell)[0], Scrap { shape: lid }))
  Work { poses: drape.grown(shell, hung.poses).poses, shell, pattern: none }
}

// A pattern's moves, with every panel laid out in a straggling net before the needle joins it up.
pub fn net_first(pattern: Pattern, take shell: Shell, seed: Size) -> List<Move> {
  finished = pattern.finished()
  var rng = random.new(u64(seed)), made = List<Move>()
  while not census.is_ball(shell) {
    marks = patterns.marks(shell, finished) else panic("a mark led off the pattern")
    bare = marks.keys().filter(edge => marks[edge] is :panel(_)).sorted().reversed()
    edge = if bare.is_empty() {
      marks.keys()[rng.below(marks.size)]
    } else {
      bare[rng.below(min(bare.size, 3))]
    }

    move = match marks[edge] {
      :panel(shape) => Move.add(edge, Scrap { shape })
      :seam(other) => Move.sew(start(edge), finish(other))
    }

    shell = moves.apply(shell, move)
    made.push(move)
  }

  made
}

// The doodle and then the cobbler's moves, or none if he gives up.
fn with_ending(begun: [Move]) -> List<Move>? {
  begun + try planner.plan(followed(strip(1), begun), none)
}

// Every seed gives a ball, since a doodle that the cobbler gives up on is sewn again with care.
pub fn closed_doodle(seed: Size, tries: Size) -> List<Move> {
  with_ending(doodle(seed, tries))
    else with_ending(doodle(seed, tries, is_careful: true))
    else panic("a careful doodle can be finished")
}

pub fn pumped_doodle(seed: Size, tries: Size = 12) -> Inflated {
  pumped_after(strip(1), closed_doodle(seed, tries), 0.3)
}

// How many panels of a ball with no hollows have their outside toward its middle.
pub fn facing_in(poses: [geometry.Pose]) -> Int {
  middle = geometry.mean(poses.map(pose => pose.at))
  poses.count(pose => pose.turn.rotate(geometry.forward).dot(pose.at - middle) <= 0.0)
}

// Each panel is where it belongs, but has been turned over.
pub fn turned_inside_out(work: Work) -> Work {
  over = geometry.spun(geometry.no_turn, geometry.forward * math.pi)
  poses = work.poses.map(pose => geometry.Pose { turn: pose.turn.times(over), at: pose.at * -1.0 })
  Work { ..work, poses }
}
