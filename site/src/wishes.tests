fn granted(shapes: [Shape], roundness: Int) -> List<Wish> {
  Wish.all.filter(wish => wish.is_granted_by(shapes, roundness))
}

test "each wish is granted by just what it asks for" {
  expect granted([:triangle], 89) == [:any_ball]
  expect granted([:triangle], 90) == [:any_ball, :triangles]
  expect granted([:triangle, :square, :pentagon], 95) == [:any_ball]
  expect granted([:pentagon, :hexagon], 96) == [:any_ball, :perfect]
  expect granted(Shape.all, 60) == [:any_ball, :patchwork]
  expect granted(Shape.all, 59) == [:any_ball, :patchwork, :tricky]
}
