import vectors { vec2, vec3 }
import ./drape
import ./patterns { Pattern }
import ./samples

const size: V2 = vec2(600.0, 400.0)

// The first panel faces forward, so `direction` is measured from that one.
fn cube_seen_from(direction: V3) -> Scene {
  shell = Pattern.dice.finished()
  hung = drape.wrapped(shell)
  turn = Camera {}.turn_toward(hung.poses[0].turn.rotate(direction), 0.0)
  of(shell, hung, Camera { turn }.framing(hung.points(shell), 0.5), size)
}

test "a cube shows one face and four corners from straight ahead" {
  seen = cube_seen_from(vec3(0.0, 0.0, 1.0))
  expect seen.faces.count(it => it.shows_outside) == 1
  expect seen.back_to_front().last() == 0
  expect seen.tags.map(tag => tag.label()) == ["90°", "90°", "90°", "90°"]
  expect seen.faces[0].covers(vec2(300.0, 200.0)) and not seen.faces[0].covers(vec2(450.0, 200.0))
}

test "a cube shows three faces and seven corners from a corner" {
  seen = cube_seen_from(vec3(1.0, 0.9, 1.1))
  expect seen.back_to_front().map(panel => seen.faces[panel].shows_outside)
    == [false, false, false, true, true, true]
  expect seen.tags.size == 7
  expect seen.lines.count(line => line.is_visible) == 2 * 9
}

test "each tag is at its own corner, and says what that one is missing" {
  shell = samples.fan_of([:triangle, :square, :pentagon])
  hung = drape.grown(shell, [])
  seen = of(shell, hung, Camera {}.framing(hung.points(shell), 0.5), size)
  labels = seen.lines.map(line => {
    seen.tags
      .filter(tag => (tag.at - line.from).length() < 1.0)
      .map(tag => tag.label())
      .join(" and ")
  })

  expect seen.tags.size == 8
  expect labels[..3] == ["102°", "300°", "210°"]
  expect labels[3..7] == ["102°", "210°", "270°", "162°"]
  expect labels[7..] == ["102°", "162°", "252°", "252°", "252°"]
}

test "the near side follows a drag" {
  var camera = Camera {}
  camera.drag(30.0, 10.0)
  moved = camera.project(geometry.forward, size)
  expect moved.x - 300.0 > moved.y - 200.0 > 0.0
}
