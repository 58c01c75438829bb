// The balls that the children would like.
import ./leather { Shape }
import ./rating

pub table Wish | child: Str | words: Str {
  any_ball     | "Mina"     | "Any ball at all!"
  triangles    | "Tomás"    | "Four stars, from triangles alone."
  patchwork    | "Kofi"     | "One with all four shapes in it."
  tricky       | "Lu"       | "A lumpy one-star ball, to fool the goalie."
  perfect      | "Ada"      | "Five stars, like on television."
}

pub fn Wish.is_granted_by(self, shapes: [Shape], roundness: Int) -> Bool {
  stars = rating.stars(roundness)
  match self {
    :any_ball => true
    :triangles => stars >= 4 and shapes.all(shape => shape == :triangle)
    :patchwork => Shape.all.all(shape => shapes.has(shape))
    :tricky => stars == 1
    :perfect => stars == 5
  }
}
