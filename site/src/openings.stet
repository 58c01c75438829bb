// Looks for ways to close some of a shell's panels into a ball. It follows only their rim, which is
// far quicker than sewing. So what it finds is a draft, which has yet to be tried by the real
// rules.
import ./corners
import ./effort { Effort }
import ./leather { Shape, full_turn }
import ./moves { Move }
import ./shell { Shell, max_panels }

// How many rims the search keeps at each step, and how many more steps it takes than a rim has
// edges.
const beam_width = 24
const spare_steps = 30

// An open edge counts against a rim about as much as the sharpness of a corner that's missing 55
// degrees. It does the job of the planner's weight, but here there's no credit for curl.
const open_edge_cost = 3000

// The stitches name edges as the whole shell does, and number those of new panels on from there.
// `sharpness` adds up that of every corner in the ball.
pub data Draft { is_kept: List<Bool>, stitches: List<Move>, sharpness: Int }

pub fn Draft.cuts(self) -> Size { @is_kept.count(is_kept => not is_kept) }

// A corner on the rim, at the finish of `edge`. `panels` has a bit for each panel that's there.
data Post { edge: Size, leather: Int = 0, panel_count: Int = 0, panels: i128 = 0 }

// One opening, on its way to being closed.
data Rim {
  posts: List<Post> = [],
  panel_count: Size,
  edge_count: Size,
  stitches: List<Move> = [],
  sharpness: Int,
}

// Gives the smoothest first, and stops looking once it has enough. The kept panels have to be in
// one piece.
pub fn drafts(shell: Shell, is_kept: [Bool], enough: Size, edit effort: Effort) -> List<Draft> {
  effort.add_survey(shell.edges.size)
  openings = openings_of(shell, is_kept)
  closed = closed_corners(shell, is_kept)
  panel_count = is_kept.count(it => it)
  seam_count = shell.seams.count(seam => is_kept_seam(shell, is_kept, seam.first))

  // No sewing takes away a handle, such as a doughnut has.
  if Int(closed.size) - seam_count + panel_count + openings.size != 2 { return [] }

  sharpness = closed.sum(sharpness_of)
  var ways: List<Rim> = [Rim { panel_count, edge_count: shell.edges.size, sharpness }]
  for posts in openings {
    if ways.is_empty() { return [] }
    best = ways.remove(0)
    ways = closings(Rim { ..best, posts }, enough, edit effort)
  }

  ways.map(way => Draft { is_kept, stitches: way.stitches, sharpness: way.sharpness })
}

fn is_kept_seam(shell: Shell, is_kept: [Bool], edge: Size) -> Bool {
  mate = shell.edges[edge].mate else return false
  is_kept[shell.edges[edge].panel] and is_kept[shell.edges[mate].panel]
}

// The leather at each corner that the kept panels go all the way round.
fn closed_corners(shell: Shell, is_kept: [Bool]) -> List<Int> {
  var leather = List.filled(shell.edges.size, 0)
  for edge in shell.edges { leather[edge.from] += edge.angle }
  for index, edge in shell.edges {
    if not is_kept_seam(shell, is_kept, index) { leather[edge.from] = 0 }
  }

  leather.filter(degrees => degrees > 0)
}

fn openings_of(shell: Shell, is_kept: [Bool]) -> List<List<Post>> {
  var bits = List<i128>(), bit: i128 = 1
  for it in is_kept {
    bits.push(bit)
    if it { bit *= 2 }
  }

  var openings = List<List<Post>>(), is_passed = List.filled(shell.edges.size, false)
  for start, edge in shell.edges {
    if is_passed[start] or not is_kept[edge.panel] or is_kept_seam(shell, is_kept, start) {
      continue
    }

    var posts = List<Post>(), at = start
    while not is_passed[at] {
      is_passed[at] = true
      var post = Post { edge: at }
      loop {
        at = shell.edges[at].next
        post = post.with_panel(shell.edges[at].angle, bits[shell.edges[at].panel])
        if not is_kept_seam(shell, is_kept, at) { break }
        at = shell.mate_of(at)
      }

      posts.push(post)
    }

    openings.push(posts)
  }

  openings
}

// A beam search like the planner's, which always works at the corner that has the least room.
fn closings(take start: Rim, enough: Size, edit effort: Effort) -> List<Rim> {
  steps = start.posts.size + spare_steps
  var beam: List<Rim> = [start], closed = List<Rim>()
  for _ in 0..steps {
    var next_beam = List<Rim>()
    for rim in beam {
      effort.add_step(rim.posts.size)
      at = rim.tightest()
      for move in moves.choices_at(rim.posts[at].edge) {
        next = rim.after(move, at) else continue
        if next.posts.is_empty() { closed.push(next) } else { next_beam.push(next) }
      }
    }

    if closed.size >= enough or next_beam.is_empty() { break }
    next_beam.sort_by(rim => rim.cost())
    next_beam.truncate(beam_width)
    beam = next_beam
  }

  closed.sort_by(rim => rim.sharpness)
  closed
}

fn Rim.cost(self) -> Int { @posts.size * open_edge_cost + @sharpness }

fn Rim.tightest(self) -> Size {
  var at: Size = 0
  for i, post in @posts {
    if post.leather > @posts[at].leather { at = i }
  }

  at
}

// The rim after a move at that post, and after the seams that it leaves no choice about.
fn Rim.after(self, move: Move, at: Size) -> Rim? {
  var rim = copy self
  is_allowed = if move is :add(_, scrap) { rim.add(at, scrap.shape) } else { rim.pinch(at) }
  if not is_allowed { return none }

  while rim.posts.find_where(post => not post.has_room_for(:triangle)) is some(cramped) {
    if not rim.pinch(cramped) { return none }
  }

  if rim.posts.size == 2 { _ = rim.pinch(0) }
  rim.stitches.push(move)
  rim
}

fn Rim.add(edit self, at: Size, shape: Shape) -> Bool {
  before = (at + @posts.size - 1) % @posts.size
  has_room = @posts[before].has_room_for(shape) and @posts[at].has_room_for(shape)
  if not has_room or @panel_count == max_panels { return false }

  bit = i128(1) << @panel_count
  @panel_count += 1
  @edge_count += shape.sides
  if is_lid(shape, @posts) {
    @sharpness += @posts.sum(post => sharpness_of(post.leather + shape.angle))
    @posts.clear()
    return true
  }

  @posts[before] = @posts[before].with_panel(shape.angle, bit)
  @posts[at] = @posts[at].with_panel(shape.angle, bit)
  @posts[at].edge = @edge_count - 1
  for side in 2..shape.sides {
    tip = Post { edge: @edge_count - side }
    @posts.insert(at, tip.with_panel(shape.angle, bit))
  }

  true
}

fn is_lid(shape: Shape, posts: [Post]) -> Bool {
  posts.size == shape.sides
    and posts.all(post => post.panel_count >= 2 and post.has_room_for(shape))
}

// Closes a corner, which brings together the two beside it. On a slit those are one, and close too.
fn Rim.pinch(edit self, at: Size) -> Bool {
  (before, after) = ((at + @posts.size - 1) % @posts.size, (at + 1) % @posts.size)
  (post, first, second) = (@posts[at], @posts[before], @posts[after])
  if post.panel_count < 3 { return false }
  if before == after {
    if first.panel_count < 3 { return false }
    @sharpness += sharpness_of(first.leather)
  } else {
    leather = first.leather + second.leather
    if leather > full_turn or (first.panels & second.panels) != 0 { return false }
    @posts[before] = Post {
      edge: first.edge,
      leather,
      panel_count: first.panel_count + second.panel_count,
      panels: first.panels | second.panels,
    }
  }

  @sharpness += sharpness_of(post.leather)
  _ = @posts.remove(max(at, after))
  _ = @posts.remove(min(at, after))
  true
}

fn Post.has_room_for(self, shape: Shape) -> Bool { @leather + shape.angle <= full_turn }

// No panel is at a corner twice, so its bit can be added.
fn Post.with_panel(self, angle: Size, bit: i128) -> Post {
  Post { ..self, leather: @leather + angle, panel_count: @panel_count + 1, panels: @panels + bit }
}

fn sharpness_of(leather: Int) -> Int { corners.sharpness(full_turn - leather) }
