import random
import ./drape
import ./inflation { Inflated }
import ./leather { Shape }
import ./samples

// The shapes of the panels that meet at that place.
fn shapes_at(ball: Inflated, place: V3) -> List<Shape> {
  var shapes = List<Shape>()
  for i, patch in ball.patches {
    if patch.facets.any(it => [it.a, it.b, it.c].any(node => ball.nodes[node] == place)) {
      shapes.push(ball.panels[i].shape)
    }
  }

  shapes
}

test "a bumped football is highest at the tip of its five triangles, and flattest on a hexagon" {
  shell = samples.with_bump(:football)
  ball = samples.pumped_from(shell, drape.wrapped(shell))
  found = of(ball.nodes)
  expect shapes_at(ball, found.bump) == List.filled(5, Shape.triangle)
  expect shapes_at(ball, found.flat) == [Shape.hexagon]
  expect ball.nodes.all(node => 0.0 <= found.height(node.length()) <= 1.0)

  (bump, flat) = (vec3(100.0, 90.0, -5.0), vec3(200.0, 150.0, 5.0))
  labels = found.labels(bump, flat, vec2(400.0, 300.0))
  expect labels.map(it => (it.percent, it.points_to, it.is_behind))
    == [(88, flat.xy(), false), (100, bump.xy(), true)]
}

test "the shades get lighter with every step" {
  lightness = List.filled_by(21, step => {
    (red, green, blue) = color(F64(step) / 20.0)
    3 * red + 6 * green + blue
  })

  for step in 1..21 { expect lightness[step] > lightness[step - 1] }
}

test "both labels are on the canvas and apart, wherever the ball has turned" {
  found = Lumps { bump: vec3(1.0, 0.0, 0.0), flat: vec3(0.0, 0.9, 0.0), roundness: 90 }
  var rng = random.new(1)
  for size in [vec2(992.0, 680.0), vec2(320.0, 260.0)] {
    for _ in 0..2000 {
      // The pump draws the ball in this part of its canvas.
      spots = List.filled_by(
        2,
        _ => vec3(size.x * (0.29 + 0.66 * rng.float()), size.y * (0.06 + 0.84 * rng.float()), 0.0),
      )
      labels = found.labels(spots[0], spots[1], size)
      expect (labels[0].at - labels[1].at).length() >= 2.0 * label_radius
      for label in labels {
        expect label_radius <= label.at.x <= size.x - label_radius
        expect label_radius <= label.at.y <= size.y - label_radius
      }
    }
  }
}
