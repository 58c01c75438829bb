// Cuts a ball's panels into small triangles, so that air can bend them.
import ./census { Ball }
import ./geometry { V3 }
import ./shell { Shell }

// Every ball gets about this many, however few panels it has.
const facets_wanted = 1900.0

// Three nodes, counterclockwise as seen from outside. Only the side from b to c can be on a seam.
pub data Facet { a: Size, b: Size, c: Size }

// Two nodes, and how far apart they are in flat leather.
pub data Fiber { a: Size, b: Size, length: F64 }

// One panel's part of the mesh. `border` has the nodes along its seams, in order.
pub data Patch { center: Size, facets: List<Facet> = [], border: List<Size> = [] }

pub data Mesh { nodes: List<V3>, patches: List<Patch>, fibers: List<Fiber> }

// A place in the wedge between a panel's center and one of its edges. Ring 0 is the center, and
// ring r has places from 0 to r.
data Place { edge: Size, ring: Size, along: Size }

type Cutter {
  shell: Shell,
  points: List<V3>,
  rings: Size,
  numbers: Map<Place, Size> = Map(),
  nodes: List<V3> = [],
  fibers: Map<(Size, Size), Fiber> = Map(),
}

// `points` says where each edge starts.
pub fn of(ball: Ball, take points: List<V3>) -> Mesh {
  rings = (facets_wanted / F64(points.size)).sqrt().round().to_int_clamped(2, 12)
  with_rings(ball, points, rings)
}

pub fn with_rings(ball: Ball, take points: List<V3>, rings: Size) -> Mesh {
  var cutter = Cutter { shell: ball.shell, points, rings }
  var patches = List<Patch>()
  for panel in ball.shell.panels {
    var patch = Patch { center: cutter.node(Place { edge: panel.first_edge, ring: 0, along: 0 }) }
    for side in 0..panel.shape.sides { cutter.cut_wedge(edit patch, panel.first_edge + side) }
    patches.push(patch)
  }

  Mesh { nodes: cutter.nodes, patches, fibers: cutter.fibers.values() }
}

// A facet's normal, with a length of twice its area.
pub fn Facet.normal(self, nodes: [V3]) -> V3 {
  (nodes[@b] - nodes[@a]).cross(nodes[@c] - nodes[@a])
}

fn Cutter.cut_wedge(edit self, edit patch: Patch, edge: Size) {
  for ring in 0..@rings {
    patch.border.push(@node(Place { edge, ring: @rings, along: ring }))
    for along in 0..=ring {
      inner = Place { edge, ring, along }
      outer = Place { edge, ring: ring + 1, along: along + 1 }
      patch.facets.push(@facet(inner, Place { ..outer, along }, outer))
      if along < ring {
        patch.facets.push(@facet(inner, outer, Place { ..outer, ring }))
      }
    }
  }
}

fn Cutter.facet(edit self, a: Place, b: Place, c: Place) -> Facet {
  @add_fiber(a, b)
  @add_fiber(b, c)
  @add_fiber(c, a)
  Facet { a: @node(a), b: @node(b), c: @node(c) }
}

fn Cutter.add_fiber(edit self, from: Place, to: Place) {
  shape = @shell.panel_at(from.edge).shape
  flat = [geometry.origin, geometry.flat_corner(shape, 0), geometry.flat_corner(shape, 1)]
  length = (@position(from, flat) - @position(to, flat)).length()
  (a, b) = (@node(from), @node(to))
  @fibers[(min(a, b), max(a, b))] = Fiber { a, b, length }
}

fn Cutter.node(edit self, place: Place) -> Size {
  name = @usual_name(place)
  if @numbers.get(name) is some(number) { return number }

  panel = @shell.panel_at(place.edge)
  center = geometry.mean(@points[panel.first_edge..panel.first_edge + panel.shape.sides])
  position = @position(place, [center, @points[place.edge], @points[@shell.edges[place.edge].next]])
  @numbers[name] = @nodes.size
  @nodes.push(position)
  @nodes.size - 1
}

// `wedge` has the panel's center, and then the start and the finish of the edge.
fn Cutter.position(self, place: Place, wedge: [V3]) -> V3 {
  wedge[0]
    + ((wedge[1] - wedge[0]) * F64(place.ring) + (wedge[2] - wedge[1]) * F64(place.along)) / F64(
      @rings
    )
}

// A place that several wedges share has a name in each. This picks one, so that it's a single node.
fn Cutter.usual_name(self, place: Place) -> Place {
  edge = @shell.edges[place.edge]
  if place.ring == 0 {
    return Place { ..place, edge: @shell.panel_at(place.edge).first_edge }
  }

  if place.along == place.ring {
    return @usual_name(Place { ..place, edge: edge.next, along: 0 })
  }

  if place.ring < @rings { return place }
  if place.along == 0 { return Place { ..place, edge: edge.from } }

  mate = @shell.mate_of(place.edge)
  if mate < place.edge { Place { ..place, edge: mate, along: @rings - place.along } } else { place }
}
