// The pattern book: balls whose corners are all alike, and how to get from a shell to one of them.
import ./corners { Corner }
import ./leather { Shape }
import ./moves { Move }
import ./shell { Eyelet, Shell }

pub table Pattern | label: Str {
  samosa          | "Samosa"
  dice            | "Dice"
  diamond         | "Diamond"
  dozen           | "Dozen"
  lantern         | "Lantern"
  gem             | "Gem"
  quilt           | "Quilt"
  star            | "Star"
  football        | "Football"
  carnival        | "Carnival"
}

// The panels round each corner, in order. The first is the one to begin with.
pub fn Pattern.corner(self) -> List<Shape> {
  match self {
    :samosa => [:triangle, :triangle, :triangle]
    :dice => [:square, :square, :square]
    :diamond => [:triangle, :triangle, :triangle, :triangle]
    :dozen => [:pentagon, :pentagon, :pentagon]
    :lantern => [:square, :hexagon, :hexagon]
    :gem => [:triangle, :triangle, :triangle, :triangle, :triangle]
    :quilt => [:triangle, :square, :square, :square]
    :star => [:pentagon, :triangle, :pentagon, :triangle]
    :football => [:pentagon, :hexagon, :hexagon]
    :carnival => [:pentagon, :square, :triangle, :square]
  }
}

// Sews the whole ball, always at the corner that has the least room.
pub fn Pattern.finished(self) -> Shell {
  recipe = @corner()
  var shell = Shell(leather.usual_scrap(recipe[0]))
  loop {
    gap = corners.tightest(shell)?.gap else return shell
    shell = moves.choices_at(gap.arriving)
        .filter_map(move => moves.try_apply(shell, move))
        .first_where(next => corners.all(next).all(corner => fits(next, corner, recipe)))
      else panic("a pattern in the book can't be sewn")
  }
}

fn fits(shell: Shell, corner: Corner, recipe: [Shape]) -> Bool {
  shapes = corner.shapes(shell)
  if shapes.size > recipe.size or (corner.gap is none and shapes.size < recipe.size) {
    return false
  }

  twice = recipe + recipe
  for start in 0..recipe.size {
    if twice[start..start + shapes.size] == shapes { return true }
  }

  false
}

// What a pattern has on the other side of an open edge.
pub type Mark = panel(Shape) | seam(other_edge: Size)

// A mark for each open edge, or none if the shell isn't part of the finished ball.
pub fn marks(shell: Shell, finished: Shell) -> Map<Size, Mark>? {
  for start, _ in finished.edges {
    images = laid_over(shell, finished, start) else continue
    return Map.of(corners.open_edges(shell), edge => {
      across = finished.mate_of(images[edge])
      shape = finished.panel_at(across).shape
      (edge, if images.find(across) is some(other) { Mark.seam(other) } else { Mark.panel(shape) })
    })
  }

  none
}

// The move that the marks call for at the tightest corner.
pub fn next_move(shell: Shell, marks: Map<Size, Mark>) -> Move? {
  gap = try corners.tightest(shell)?.gap
  match try marks.get(gap.arriving) {
    :panel(shape) => Move.add(gap.arriving, leather.usual_scrap(shape))
    :seam(other) if other == gap.leaving => Move.pinch(gap.arriving)
    :seam(other) =>
      Move.sew(Eyelet { edge: gap.arriving, tip: :finish }, Eyelet { edge: other, tip: :start })
  }
}

// Lays the shell's first edge on `start`, and returns the edge that each of its own then lies on.
// It's none if a panel or a seam doesn't match, or if two panels land in one place.
fn laid_over(shell: Shell, finished: Shell, start: Size) -> List<Size>? {
  var images = List<Size>()
  for index, panel in shell.panels {
    var image = if index == 0 {
      start
    } else {
      finished.mate_of(images[shell.mate_of(panel.first_edge)])
    }

    if finished.panel_at(image).shape != panel.shape or images.has(image) { return none }

    for _ in 0..panel.shape.sides {
      images.push(image)
      image = finished.edges[image].next
    }
  }

  is_match = shell.seams.all(seam => finished.mate_of(images[seam.first]) == images[seam.second])
  if is_match { images } else { none }
}
