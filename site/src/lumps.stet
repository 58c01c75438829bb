// Where a pumped ball sticks out and where it's flat, and how that's shown.
import vectors { vec2, vec3 }
import ./geometry { V2, V3 }
import ./inflation

pub const label_radius = 19.0

// The places that are farthest from the ball's middle, and nearest to it.
pub data Lumps { bump: V3, flat: V3, roundness: Int }

// A percentage that's drawn at `at`, with a line to its spot on the ball.
pub data Label { percent: Int, height: F64, at: V2, points_to: V2, is_behind: Bool }

pub fn of(nodes: [V3]) -> Lumps {
  bump = nodes.max_by(node => node.length().ordered_bits()) else panic("a ball has nodes")
  flat = nodes.min_by(node => node.length().ordered_bits()) else panic("a ball has nodes")
  Lumps { bump, flat, roundness: inflation.roundness(nodes) }
}

// It's 0 at the flattest spot, and 1 on the highest bump.
pub fn Lumps.height(self, distance: F64) -> F64 {
  (distance - @flat.length()) / (@bump.length() - @flat.length())
}

// It runs from dark blue to pale yellow, and gets lighter all the way, so it needs no color vision.
pub fn color(height: F64) -> (Int, Int, Int) {
  (low, middle, high) =
    (vec3(22.0, 44.0, 128.0), vec3(110.0, 160.0, 205.0), vec3(255.0, 236.0, 110.0))
  mixed = if height < 0.5 {
    low.mix(middle, 2.0 * height)
  } else {
    middle.mix(high, 2.0 * height - 1.0)
  }

  (mixed.x.to_int_clamped(0, 255), mixed.y.to_int_clamped(0, 255), mixed.z.to_int_clamped(0, 255))
}

// `bump` and `flat` are where those are seen, with z toward the viewer. The upper one's label goes
// above it and the lower one's below, so that neither covers the other.
pub fn Lumps.labels(self, bump: V3, flat: V3, size: V2) -> List<Label> {
  rise = if bump.y < flat.y { -1.0 } else { 1.0 }
  [label(@roundness, 0.0, flat, -rise, size), label(100, 1.0, bump, rise, size)]
}

fn label(percent: Int, height: F64, seen: V3, downward: F64, size: V2) -> Label {
  margin = vec2(label_radius + 2.0, label_radius + 2.0)
  at = (seen.xy() + vec2(0.0, downward * 2.4 * label_radius)).min(size - margin).max(margin)

  // At both spots the leather faces straight out from the middle.
  Label { percent, height, at, points_to: seen.xy(), is_behind: seen.z < 0.0 }
}
