// Lays tiles as a mosaicist would: whatever matters most goes down first, and each later tile is
// nipped until it fits between its neighbors.
import math { pi }
import random
import ./color { Color }
import ./mosaic { Bounds, Coordinate, Corner, Mosaic, Tile }
import ./shape { Cut, Point, Shape, point, respaced, row_along }

pub const units_per_pixel = 10

// The mortar between two tiles is about this wide, and less between small ones.
const widest_joint = 1.4
const narrowest_joint = 0.4  // Rounding the corners can't close this.

// The generator has a fixed seed, so that a log always makes the same poster.
pub type Mason {
  pub readonly mosaic: Mosaic = Mosaic.new(),
  rng: random.Rng = random.new(1),
  joint_limit: F64 = widest_joint,
}

pub fn Mason.new() -> Mason { Mason {} }

pub fn Mason.between(edit self, low: F64, high: F64) -> F64 { low + (high - low) * @rng.float() }

// Does some work with hairline joints, as a face needs.
pub fn Mason.finely(edit self, work: fn(edit Mason)) {
  @joint_limit = narrowest_joint
  work(edit self)
  @joint_limit = widest_joint
}

// Lays a whole tile in a place that's known to be free. The curtain's tiles stand for scores, so
// losing one of them would be a bug.
pub fn Mason.set(edit self, place: Shape, color: Color) {
  if not @lay(@dressed(place), color) { panic("a tile's place was taken, or too small for it") }
}

// Lays as much of a tile as fits, and fills in around it with smaller ones if that's not much.
pub fn Mason.fit(edit self, place: Shape, color: Color) {
  laid = @fit_piece(place, color)
  if laid < 0.55 * place.area() {
    for quarter in place.quarters() { _ = @fit_piece(quarter, color) }
  }
}

// Lays a row of tiles along a path, apart from those at whose centers `paint` gives no color.
pub fn Mason.course(edit self, path: [Point], width: F64, length: F64, paint: fn(Point) -> Color?) {
  for place in row_along(respaced(path, length), width) {
    if paint(place.center()) is some(color) { @fit(place, color) }
  }
}

// Covers a shape with level rows of tiles, staggered like bricks.
pub fn Mason.pave(edit self, area: Shape, size: F64, paint: fn(Point) -> Color) {
  (left, right) = (-area.reach(point(-1, 0)), area.reach(point(1, 0)))
  rows = respaced([point(0, -area.reach(point(0, -1))), point(0, area.reach(point(0, 1)))], size)
  for i in 1..rows.size {
    var x = left - @between(0, size)
    while x < right {
      length = size * @between(0.9, 1.4)
      place = Shape.box(x, rows[i - 1].y, x + length, rows[i].y).within(area)
      if place.area() > 0 { @fit(place, paint(place.center())) }
      x += length
    }
  }
}

// Fills the holes that are left in an area, where rows met at a sharp angle, with small tiles.
pub fn Mason.patch(edit self, area: Shape, paint: fn(Point) -> Color) {
  (left, right) = (-area.reach(point(-1, 0)), area.reach(point(1, 0)))
  for row in respaced(
    [point(left, -area.reach(point(0, -1))), point(left, area.reach(point(0, 1)))],
    4,
  ) {
    for at in respaced([row, point(right, row.y)], 4) {
      if @is_bare(at) {
        _ = @fit_piece(Shape.regular(at, 7, 4, pi / 4).within(area), paint(at))
      }
    }
  }
}

// Whether a point is in a hole, and not just in a joint.
fn Mason.is_bare(self, at: Point) -> Bool {
  @mosaic.near(bounds_around(Shape.regular(at, 1, 4))).all(i => {
    outline_of(@mosaic.tiles[i])
      .sides()
      .any(side => at.dot(side.normal) > side.reach + @joint_limit)
  })
}

// Returns the area that it covered.
fn Mason.fit_piece(edit self, place: Shape, color: Color) -> F64 {
  if place.girth() < narrowest_joint { return 0 }
  crumb = min(0.3 * place.girth(), 1)  // Anything thinner is thrown away.
  clearance = 0.7 * @joint_for(place)
  var piece = @dressed(place)
  for i in @mosaic.near(bounds_around(place)) {
    piece = clear_of(piece, outline_of(@mosaic.tiles[i]), clearance)
    if piece.girth() < crumb { return 0 }
  }

  if @lay(piece, color) { piece.area() } else { 0 }
}

fn Mason.joint_for(self, place: Shape) -> F64 {
  (0.22 * place.girth()).clamp(narrowest_joint, @joint_limit)
}

// Trims each side by half a joint, and a little unevenly, as if the stone had been cut by hand.
fn Mason.dressed(edit self, place: Shape) -> Shape {
  joint = @joint_for(place)
  var stone = copy place
  for side in place.sides() {
    normal =
      (side.normal + side.normal.perpendicular().scale(@between(-0.045, 0.045))).normalize_or_zero()
    depth = joint * @between(0.35, 0.6)
    askew = Cut { normal, reach: place.reach(normal) - depth - 0.1 * joint }
    stone = stone.cut(side.deeper(0.3 * joint)).cut(askew)
  }

  stone
}

// Makes the one straight cut that clears the neighbor and wastes the least stone.
fn clear_of(piece: Shape, neighbor: Shape, clearance: F64) -> Shape {
  normals = neighbor.sides().map(side => -side.normal) + piece.sides().map(side => side.normal)
  cuts = normals.map(normal => Cut { normal, reach: -neighbor.reach(-normal) - clearance })
  if cuts.any(cut => piece.reach(cut.normal) <= cut.reach) { return piece }
  cuts.map(cut => piece.cut(cut)).max_by(rest => rest.area()) else panic("a piece has sides")
}

// No two stones are quite the same color.
fn Mason.lay(edit self, stone: Shape, color: Color) -> Bool {
  var corners = stone.corners.map(corner => Corner { x: units(corner.x), y: units(corner.y) })
  corners.dedup()
  shade = color.lit(@between(0.86, 1.02))
  tile = Tile.of(corners, shade) else return false
  @mosaic.lay(tile)
}

pub fn units(pixels: F64) -> Coordinate {
  (pixels * F64(units_per_pixel)).round().to_int(0, 100_000) else panic("a tile is on the poster")
}

fn bounds_around(place: Shape) -> Bounds {
  Bounds {
    left: units(max(-place.reach(point(-1, 0)) - widest_joint, 0)),
    top: units(max(-place.reach(point(0, -1)) - widest_joint, 0)),
    right: units(place.reach(point(1, 0)) + widest_joint),
    bottom: units(place.reach(point(0, 1)) + widest_joint),
  }
}

pub fn outline_of(tile: Tile) -> Shape {
  scale = 1 / F64(units_per_pixel)
  Shape.of(tile.corners.map(corner => point(F64(corner.x), F64(corner.y)).scale(scale)))
}
