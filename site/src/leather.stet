// The scraps that a ball is sewn from. Every side has the same length, so any two edges match.

pub const full_turn = 360

// `angle` is the angle at each of the shape's corners, in degrees.
pub table Shape | sides: Size | angle: Size | label: Str {
  triangle      | 3           | 60          | "Triangle"
  square        | 4           | 90          | "Square"
  pentagon      | 5           | 108         | "Pentagon"
  hexagon       | 6           | 120         | "Hexagon"
}

claim every shape: Shape { shape.sides * shape.angle == (shape.sides - 2) * 180 }

pub table Dye | label: Str | red: Int | green: Int | blue: Int {
  cream       | "Cream"    | 240      | 226        | 196
  tan         | "Tan"      | 196      | 134        | 74
  brick       | "Brick"    | 196      | 72         | 52
  mustard     | "Mustard"  | 232      | 180        | 58
  olive       | "Olive"    | 124      | 156        | 76
  sky         | "Sky"      | 78       | 146        | 196
  coal        | "Coal"     | 62       | 54         | 54
}

pub data Scrap { shape: Shape, dye: Dye = :tan }

pub table usual_dye(shape: Shape) -> Dye {
  :triangle => :mustard
  :square   => :brick
  :pentagon => :coal
  :hexagon  => :cream
}

pub fn usual_scrap(shape: Shape) -> Scrap { Scrap { shape, dye: usual_dye(shape) } }
