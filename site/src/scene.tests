import vectors { vec2, vec3 }
import ./drape
import ./patterns { Pattern }

const size: V2 = vec2(600.0, 400.0)

// The first panel faces forward, so `direction` is measured from that one.
fn cube_seen_from(direction: V3) -> Scene {
  shell = Pattern.dice.finished()
  hung = drape.wrapped(shell)
  turn = Camera {}.turn_toward(hung.poses[0].turn.rotate(direction), 0.0)
  of(shell, hung, Camera { turn }.framing(hung.points(shell), 0.5), size)
}

test "a cube shows one face and four corners from straight ahead" {
  seen = cube_seen_from(vec3(0.0, 0.0, 1.0))
  expect seen.faces.count(it => it.shows_outside) == 1
  expect seen.back_to_front().last() == 0
  expect seen.tags.map(tag => tag.label()) == ["90°", "90°", "90°", "90°"]
  expect seen.faces[0].covers(vec2(300.0, 200.0)) and not seen.faces[0].covers(vec2(450.0, 200.0))
}

test "a cube shows three faces and seven corners from a corner" {
  seen = cube_seen_from(vec3(1.0, 0.9, 1.1))
  expect seen.back_to_front().map(panel => seen.faces[panel].shows_outside)
    == [false, false, false, true, true, true]
  expect seen.tags.size == 7
  expect seen.lines.count(line => line.is_visible) == 2 * 9
}

test "the near side follows a drag" {
  var camera = Camera {}
  camera.drag(30.0, 10.0)
  moved = camera.project(geometry.forward, size)
  expect moved.x - 300.0 > moved.y - 200.0 > 0.0
}
