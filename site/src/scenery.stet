// The flat drawings that stand along the street. Each has its foot at the origin, and y up.
import browser
import vectors { vec2 }
import ./canvas { Pen, box, disc, line }

pub const house_width = 9.0

const walls: List<Text> = [
  "#e9b872", "#d9826b", "#f2dfb8", "#8fb8a8", "#e6a08f", "#a9bdd6", "#dcc277",
]

const paints: List<Text> = ["#c44834", "#2f6b63", "#3d6f9e", "#e8b43a", "#7a4a78"]
const skins: List<Text> = ["#8d5a3b", "#e8b992", "#5e3b28", "#c68a5f"]

// A number from 0 to 1 that looks random, and is always the same for the same `number`.
pub fn scatter(number: Int) -> F64 { ((F64(number) * 12.9898).sin() * 43758.5453).floor_mod(1.0) }

fn pick(colors: [Text], number: Int) -> Str { colors[number.floor_mod(colors.size)] }

pub fn house(pen: Pen, number: Int) {
  height = 8.0 + 2.0 * scatter(number)
  paint = pick(paints, 2 * number + 1)
  (door_x, window_x) = if scatter(3 * number) < 0.5 { (1.2, 5.6) } else { (5.8, 1.8) }
  box(pen, 0.0, 0.0, house_width + 0.05, height, pick(walls, number))
  box(pen, 0.0, 0.0, house_width, 0.8, "rgb(70 40 20 / 0.18)")
  box(pen, 0.0, height - 0.3, house_width, 0.3, "rgb(70 40 20 / 0.18)")
  box(pen, window_x, height, 0.8, 1.3, "#8a5140")
  box(pen, -0.2, height, house_width + 0.4, 0.55, "#a9553a")

  box(pen, door_x - 0.18, 0.0, 2.36, 4.38, "#fff6e3")
  box(pen, door_x, 0.0, 2.0, 4.2, paint)
  box(pen, door_x + 0.35, 2.5, 1.3, 1.3, "rgb(0 0 0 / 0.2)")
  disc(pen, vec2(door_x + 1.7, 1.9), 0.1, "#ffe3a3")
  shuttered_window(pen, window_x, 2.1, paint)
  shuttered_window(pen, window_x, 5.5, paint)
  shuttered_window(pen, door_x + 0.2, 5.5, paint)
  bunting(pen, number)
}

fn shuttered_window(pen: Pen, x: F64, y: F64, paint: Str) {
  box(pen, x - 0.6, y, 2.8, 1.8, paint)
  box(pen, x, y, 1.6, 1.8, "#fff6e3")
  for across in [0.12, 0.85] {
    for up in [0.12, 0.95] { box(pen, x + across, y + up, 0.63, 0.73, "#4a6274") }
  }
}

fn bunting(pen: Pen, number: Int) {
  for flag in 0..12 {
    (from, to) = (on_cord(F64(flag) / 12.0), on_cord(F64(flag + 1) / 12.0))
    canvas.polygon(
      pen,
      [from.mix(to, 0.15), from.mix(to, 0.85), from.mix(to, 0.5) - vec2(0.0, 0.5)],
      pick(paints, number + flag),
    )
    line(pen, from, to, "#5f4a38", 0.03)
  }
}

fn on_cord(fraction: F64) -> vectors.Vec2<F64> {
  vec2(fraction * house_width, 5.5 - 2.2 * fraction * (1.0 - fraction))
}

// `swing` is the angle of the kicking leg, in radians.
pub fn child(pen: Pen, number: Int, is_cheering: Bool = false, hop: F64 = 0.0, swing: F64 = 0.0) {
  (skin, shirt) = (pick(skins, number), pick(paints, number))
  canvas.oval(pen, vec2(0.1, 0.0), 0.8, 0.15, "rgb(20 10 30 / 0.25)")
  pen.translate(0, hop)
  growth = 0.88 + 0.2 * scatter(number + 5)
  pen.scale(growth, growth)

  leg(pen, -0.2, 0.0, skin)
  leg(pen, 0.2, swing, skin)
  for side in [-1.0, 1.0] {
    shoulder = vec2(0.38 * side, 2.6)
    hand = if is_cheering { vec2(1.05 * side, 3.6) } else { vec2(0.78 * side, 1.6) }
    line(pen, shoulder, hand, skin, 0.22)
    line(pen, shoulder, shoulder.mix(hand, 0.3), shirt, 0.32)
  }

  line(pen, vec2(0.0, 1.9), vec2(0.0, 2.4), shirt, 0.9)
  head(pen, skin, has_bunches: number % 2 == 0)
}

fn leg(pen: Pen, x: F64, swing: F64, skin: Str) {
  hip = vec2(x, 1.55)
  foot = hip + vec2(swing.sin(), -swing.cos()) * 1.42
  line(pen, hip, foot, skin, 0.25)
  line(pen, hip, hip.mix(foot, 0.3), "#2d3648", 0.42)
  line(pen, foot, foot + vec2(swing.cos(), swing.sin()) * 0.2, "#fff6e3", 0.28)
}

fn head(pen: Pen, skin: Str, has_bunches: Bool = false) {
  disc(pen, vec2(0.0, 3.42), 0.54, canvas.ink)
  disc(pen, vec2(0.04, 3.26), 0.47, skin)
  for side in [-1.0, 1.0] {
    if has_bunches { disc(pen, vec2(0.52 * side, 3.82), 0.25, canvas.ink) }
    disc(pen, vec2(0.08 + 0.17 * side, 3.32), 0.055, "black")
  }

  pen.begin_path()
  pen.arc(0.08, 3.2, 0.19, -2.5, -0.64)
  canvas.stroke(pen, "white", 0.06)
}

pub fn cone(pen: Pen) {
  canvas.polygon(
    pen,
    [vec2(-0.45, 0.0), vec2(0.45, 0.0), vec2(0.08, 1.5), vec2(-0.08, 1.5)],
    "#f0742e",
  )
  canvas.polygon(
    pen,
    [vec2(-0.3, 0.6), vec2(0.3, 0.6), vec2(0.22, 0.95), vec2(-0.22, 0.95)],
    "#fff6e3",
  )
  line(pen, vec2(-0.55, 0.0), vec2(0.55, 0.0), "#c4551a", 0.14)
}
