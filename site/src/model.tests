// A slow, plain model of the rules in README.md. It keeps only panels and seams, makes each seam
// without asking, and then looks at the whole patchwork for anything that's wrong with it.
import ./leather { Scrap }
import ./moves { Move }
import ./shell { Refusal, Shell }

// `mates` has an entry for each edge, panel after panel.
pub data Model { scraps: List<Scrap>, mates: List<Int?> }

// A move can be wrong in several ways at once, and any of them is a fair reason to give.
pub type Verdict = allowed(Model) | refused(reasons: List<Refusal>)

pub fn of(shell: Shell) -> Model {
  var model = Model { scraps: [], mates: [] }
  for panel in shell.panels {
    model = model.with_panel(Scrap { shape: panel.shape, dye: panel.dye })
  }

  for seam in shell.seams { model = model.with_seam(seam.first, seam.second) }
  model
}

fn Model.with_panel(self, scrap: Scrap) -> Model {
  var model = self
  model.scraps.push(scrap)
  for _ in 0..scrap.shape.sides { model.mates.push(none) }
  model
}

fn Model.with_seam(self, a: Int, b: Int) -> Model {
  var model = self
  model.mates[a] = b
  model.mates[b] = a
  model
}

fn Model.edges(self) -> List<Int> { List.filled_by(@mates.size, edge => Int(edge)) }

fn Model.rim(self) -> List<Int> { @edges().filter(edge => @mates[edge] is none) }

// The panel that each edge belongs to.
fn Model.owners(self) -> List<Int> {
  var owners = List<Int>()
  for panel, scrap in @scraps { owners.grow_by(scrap.shape.sides, panel) }
  owners
}

fn Model.next(self, edge: Int) -> Int {
  var first = 0
  for scrap in @scraps {
    if edge < first + scrap.shape.sides { return first + (edge - first + 1) % scrap.shape.sides }
    first += scrap.shape.sides
  }

  panic("there's no such edge")
}

// Numbers the things below `count`, alike just where a chain of pairs links them.
fn groups(count: Size, pairs: [(Int, Int)]) -> List<Int> {
  var numbers = List.filled_by(count, i => Int(i))
  for (a, b) in pairs {
    (kept, lost) = (numbers[a], numbers[b])
    numbers = numbers.map(number => if number == lost { kept } else { number })
  }

  numbers
}

// For each corner, the edges that start there.
pub fn Model.corners(self) -> List<List<Int>> {
  meetings = @edges().filter_map(edge => (edge, @next(try @mates[edge])))
  var corners = Map<Int, List<Int>>()
  for edge, group in groups(@mates.size, meetings) { corners.get_or_insert(group, []).push(edge) }
  corners.values()
}

pub fn Model.missing_at(self, corner: [Int]) -> Int {
  owners = @owners()
  360 - corner.sum(edge => 180 - 360 / @scraps[owners[edge]].shape.sides)
}

// The open edge that starts where this one finishes.
pub fn Model.next_open(self, edge: Int) -> Int {
  var next = @next(edge)
  while @mates[next] is some(mate) { next = @next(mate) }
  next
}

fn Model.opening(self, start: Int) -> List<Int> {
  var edges: List<Int> = [start], edge = @next_open(start)
  while edge != start {
    edges.push(edge)
    edge = @next_open(edge)
  }

  edges
}

fn Model.faults(self) -> List<Refusal> {
  owners = @owners()
  var faults = List<Refusal>()
  if @scraps.size > 120 { faults.push(:no_scraps) }
  if Set.of(@pieces()).size > 1 { faults.push(:falls_apart) }
  for corner in @corners() {
    panels = Set.of(corner.map(edge => owners[edge]))
    if panels.size < corner.size { faults.push(:sewn_to_itself) }
    if panels.size < 3 and corner.all(edge => @mates[edge] is not none) {
      faults.push(:folded_flat)
    }

    if @missing_at(corner) < 0 { faults.push(:overlap(-@missing_at(corner))) }
  }

  faults
}

// The piece that each panel is in.
fn Model.pieces(self) -> List<Int> {
  owners = @owners()
  groups(@scraps.size, @edges().filter_map(edge => (owners[edge], owners[try @mates[edge]])))
}

// What's left when a panel is cut out. The rules don't say how that's numbered, so the caller gives
// the edge that each panel now begins with, and has to name every other panel once.
pub fn Model.without(self, removed: Int, first_edges: [Size]) -> Verdict {
  if @scraps.size == 1 { return :refused([:last_panel]) }

  owners = @owners()
  var loose = copy self
  for edge, mate in @mates {
    if mate is some(other) and (owners[edge] == removed or owners[other] == removed) {
      loose.mates[edge] = none
    }
  }

  if Set.of(loose.pieces()).size > 2 { return :refused([:falls_apart]) }

  panels = first_edges.map(edge => owners[edge])
  expect (panels + [removed]).sorted() == List.filled_by(@scraps.size, panel => Int(panel))

  var kept = List<Int>()
  for first in first_edges {
    var edge: Int = first
    while not kept.has(edge) {
      kept.push(edge)
      edge = @next(edge)
    }
  }

  :allowed(Model {
    scraps: panels.map(panel => @scraps[panel]),
    mates: kept.map(edge => some(Int(try kept.find(try loose.mates[edge])))),
  })
}

// `first_edges` is only for a cut, as in `without`.
pub fn Model.after(self, move: Move, first_edges: [Size]) -> Verdict {
  rim = @rim()
  match move {
    :add(edge, _) | :pinch(edge) if not rim.has(edge) => :refused([:not_open])
    :add(edge, scrap) => @with_stitched(edge, scrap).tidied()
    :pinch(edge) => @with_seam(edge, @next_open(edge)).tidied()
    :sew(a, b) if not rim.has(a.edge) or not rim.has(b.edge) => :refused([:not_open])
    :sew(a, b) if a.tip == b.tip => :refused([:twist])
    :sew(a, b) => @with_seam(a.edge, b.edge).tidied()
    :unpick(panel) => match @without(panel, first_edges) {
      :allowed(rest) => rest.tidied()
      :refused(reasons) => :refused(reasons)
    }
    :dye(panel, dye) => {
      var dyed = copy self
      dyed.scraps[panel].dye = dye
      dyed.tidied()
    }
  }
}

// A panel that exactly fills its opening is sewn all round, and any other by one edge.
fn Model.with_stitched(self, edge: Int, scrap: Scrap) -> Model {
  hinged = @with_panel(scrap).with_seam(edge, @mates.size)
  opening = @opening(edge)
  if opening.size != scrap.shape.sides { return hinged }

  var lidded = hinged
  for i, other in opening[1..].reversed() { lidded = lidded.with_seam(other, @mates.size + 1 + i) }
  if lidded.faults().is_empty() { lidded } else { hinged }
}

// Every gap under 60° has to be sewn shut, and a slit is if it can be.
fn Model.tidied(self) -> Verdict {
  faults = @faults()
  if not faults.is_empty() { return :refused(faults) }

  cramped = @corners().filter(corner => @missing_at(corner) < 60).flat_map(corner => corner)
  var reasons = List<Refusal>()
  for edge in @rim().filter(edge => cramped.has(@next(edge))) {
    match @with_seam(edge, @next_open(edge)).tidied() {
      :allowed(model) => return :allowed(model)
      :refused(more) => reasons.extend(more)
    }
  }

  if not reasons.is_empty() { return :refused(reasons) }

  for edge in @rim() {
    [_, other] = @opening(edge) else continue
    closed = @with_seam(edge, other)
    if closed.faults().is_empty() { return closed.tidied() }
  }

  :allowed(self)
}
