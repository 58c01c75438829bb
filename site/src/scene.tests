import random
import vectors { vec2, vec3 }
import ./aiming { Aim, Tool }
import ./census
import ./drape
import ./patterns { Pattern }
import ./samples { tangle }

const size: V2 = vec2(600.0, 400.0)

// The first panel faces forward, so `direction` is measured from that one.
fn cube_seen_from(direction: V3) -> Scene {
  shell = Pattern.dice.finished()
  hung = drape.wrapped(shell)
  turn = Camera {}.turn_toward(hung.poses[0].turn.rotate(direction), 0.0)
  of(shell, hung, Camera { turn }.framing(hung.points(shell), 0.5), size)
}

test "a cube shows one face and four corners from straight ahead" {
  seen = cube_seen_from(vec3(0.0, 0.0, 1.0))
  expect seen.faces.count(it => it.shows_outside) == 1
  expect seen.back_to_front().last() == 0
  expect seen.tags.map(tag => tag.label()) == ["90°", "90°", "90°", "90°"]
  expect seen.faces[0].covers(vec2(300.0, 200.0)) and not seen.faces[0].covers(vec2(450.0, 200.0))
}

test "a cube shows three faces and seven corners from a corner" {
  seen = cube_seen_from(vec3(1.0, 0.9, 1.1))
  expect seen.back_to_front().map(panel => seen.faces[panel].shows_outside)
    == [false, false, false, true, true, true]
  expect seen.tags.size == 7
  expect seen.lines.count(line => line.is_visible) == 2 * 9
}

test "each tag is at its own corner, and says what that one is missing" {
  shell = samples.fan_of([:triangle, :square, :pentagon])
  hung = drape.grown(shell, [])
  seen = of(shell, hung, Camera {}.framing(hung.points(shell), 0.5), size)
  labels = seen.lines.map(line => {
    seen.tags
      .filter(tag => (tag.at - line.from).length() < 1.0)
      .map(tag => tag.label())
      .join(" and ")
  })

  expect seen.tags.size == 8
  expect labels[..3] == ["102°", "300°", "210°"]
  expect labels[3..7] == ["102°", "210°", "270°", "162°"]
  expect labels[7..] == ["102°", "162°", "252°", "252°", "252°"]
}

test "the near side follows a drag" {
  var camera = Camera {}
  camera.drag(30.0, 10.0)
  moved = camera.project(geometry.forward, size)
  expect moved.x - 300.0 > moved.y - 200.0 > 0.0
}

test "aiming at a cube's far face adds its four tags, from behind, and leaves the others be" {
  shell = Pattern.dice.finished()
  hung = drape.wrapped(shell)
  turn = Camera {}.turn_toward(hung.normal(0) * -1.0, 0.0)
  camera = Camera { turn }.framing(hung.points(shell), 0.5)
  seen = seen_aiming(shell, hung, camera, vec2(900.0, 900.0), :panel(0))
  behind = seen.tags.filter(tag => tag.is_behind)
  expect behind.map(tag => tag.label()) == ["90°", "90°", "90°", "90°"]
  expect behind.all(
    tag => tag.at == tag.points_to and seen.faces[0].outline.any(it => (it - tag.at).length() < 1.0)
  )
  expect seen.tags.filter(tag => not tag.is_behind)
    == of(shell, hung, camera, vec2(900.0, 900.0)).tags
}

fn seen_aiming(shell: Shell, hung: Drape, camera: Camera, mat: V2, aim: Aim) -> Scene {
  needled: List<Eyelet> = if aim is :eyelet(eyelet) { [eyelet] } else { [] }
  of(shell, hung, camera, mat, aimed: aim.corners(shell), needled: needled)
}

fn corners_aimed_at(shell: Shell, aim: Aim) -> List<Size> {
  edge = shell.edges[aim.nearby_edge()]
  match aim {
    :edge(_) | :eyelet(_) => [edge.from, edge.to]
    :corner(_) => [edge.to]
    :panel(_) => shell.edges.filter(it => it.panel == edge.panel).map(it => it.from)
  }
}

// The corner has one tag, which has the right angle, is all on the mat, and touches no other.
fn expect_readable(shell: Shell, seen: Scene, mat: V2, corner: Size) {
  own = seen.tags.filter(tag => tag.corner.id == corner)
  expect own.size == 1
  tag = own[0]
  leather = shell.edges.filter(it => it.from == corner).sum(it => Int(it.angle))
  expect tag.label() == "{360 - leather}°"
  expect tag.radius <= tag.at.x <= mat.x - tag.radius
  expect tag.radius <= tag.at.y <= mat.y - tag.radius
  expect seen.tags.count(it => (it.at - tag.at).length() < it.radius + tag.radius) == 1
}

// The mat's size on a desktop, and on a small phone.
const mats: List<V2> = [vec2(776.0, 626.0), vec2(360.0, 300.0)]

test "whatever any tool is aimed at shows its tags, from any side and at any zoom" {
  set_time_limit(240s)
  (panels, tool) = (each(1, 6, 30, 54, 85, 120), each(Tool.all))
  shell = tangle(panels, panels + Int(tool))
  var hung = drape.grown(shell, []), rng = random.new(u64(panels))
  hung.settle(shell, 2.0)
  var camera = Camera {}.framing(hung.points(shell), 0.9), shown = Set<Size>()
  first = aiming.near(shell, tool, none) else panic("there's nothing to aim at")
  var aim = first
  loop {
    camera.drag(800.0 * rng.float(), 800.0 * rng.float())
    camera.zoom = [0.6, 1.0, 1.0, 3.0][rng.below(4)]
    for mat in mats {
      seen = seen_aiming(shell, hung, camera, mat, aim)
      for corner in corners_aimed_at(shell, aim) {
        expect_readable(shell, seen, mat, corner)
        shown.add(corner)
      }

      if aim is :eyelet(eyelet) {
        at = eyelet_place(seen.lines, eyelet)
        expect seen.tags.all(tag => not tag.is_aimed or (tag.at - at).length() > tag.radius + 9.0)
      }
    }

    aim = aiming.stepped(shell, tool, aim, -1) else panic("the aim is lost")
    if aim == first { break }
  }

  // Turning the scissors once for each panel has shown every corner.
  if tool == :scissors { expect shown.size == census.of(shell).corners }
}

test "no tag touches another, on a sheet of 120 hexagons or a tangle, from any side and at any zoom" {
  set_time_limit(120s)
  shell = each(samples.sheet(:hexagon, 120), tangle(30, 1), tangle(85, 2))
  var hung = drape.grown(shell, []), rng = random.new(1)
  hung.settle(shell, 2.0)
  var camera = Camera {}.framing(hung.points(shell), 0.9)
  for zoom in [1.0, 0.6, 3.0, 1.0, 1.0] {
    camera.zoom = zoom
    for mat in mats {
      tags = seen_aiming(shell, hung, camera, mat, :edge(corners.open_edges(shell)[0])).tags
      expect tags.size > 4
      for tag in tags {
        expect tags.count(it => (it.at - tag.at).length() < it.radius + tag.radius) == 1
      }
    }

    camera.drag(800.0 * rng.float(), 800.0 * rng.float())
  }
}

test "no tag hides a cross, even where a phone shows 120 hexagons" {
  set_time_limit(120s)
  shell = samples.sheet(:hexagon, 120)
  hung = drape.grown(shell, [])
  camera = Camera {}.framing(hung.points(shell), 0.9)
  crossed: List<Size> = [0, 57, 118, 119]
  seen = of(
    shell,
    hung,
    camera,
    mats[1],
    aimed: Aim.panel(shell.panels[119].first_edge).corners(shell),
    crossed: crossed,
  )
  for panel in crossed {
    for stroke in seen.cross_on(panel, hung.poses[panel], camera, mats[1]) {
      expect stroke.is_visible
        and seen.faces[panel].covers(stroke.from)
        and seen.faces[panel].covers(stroke.to)
      expect seen.tags.all(tag => (tag.at - stroke.at(0.5)).length() > tag.radius + 3.0)
    }
  }
}
