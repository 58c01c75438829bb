import ./leather
import ./patterns { Pattern }
import ./samples { finish, start }

test "the needle warns before it joins two edges that the pattern sews to others" {
  // In a cube, the end of this strip meets its other end, and not the tip of the flap.
  var shell = samples.strip(4)
  shell.attach(1, leather.Scrap { shape: :square })
  marks = patterns.marks(shell, Pattern.dice.finished()) else panic("it's part of a cube")
  move = Move.sew(start(14), finish(18))
  expect patterns.marks(moves.apply(shell, move), Pattern.dice.finished()) is none
  expect for_straying(move, marks) == " The pattern sews this edge to another."
}
