// Small signs, each about `size` across.
import ./color { Color }
import ./mason { Mason }
import ./shape { Point, Shape, point }

pub type Emblem = crown | arrow | note | star

pub fn Emblem.lay(self, edit mason: Mason, center: Point, size: F64, color: Color) {
  for outline in @outlines() {
    corners = outline.map(((x, y)) => center + point(x, y).scale(size / 12))
    mason.fit(Shape.of(corners), color)
  }
}

// One outline for each tile, on a grid from -6 to 6.
fn Emblem.outlines(self) -> List<List<(F64, F64)>> {
  match self {
    :crown => [
      [(-5, 2), (-6, -4), (-1.7, 2)],
      [(-2.6, 2), (0, -6), (2.6, 2)],
      [(1.7, 2), (6, -4), (5, 2)],
      [(-5, 2), (-1.7, 2), (-1.7, 5), (-4.6, 5)],
      [(-1.7, 2), (1.7, 2), (1.7, 5), (-1.7, 5)],
      [(1.7, 2), (5, 2), (4.6, 5), (1.7, 5)],
    ]
    :arrow => [
      [(-1.8, -6), (1.8, -6), (1.8, -3), (-1.8, -3)],
      [(-1.8, -3), (1.8, -3), (1.8, 0), (-1.8, 0)],
      [(-5.5, 0), (0, 0), (0, 6)],
      [(0, 0), (5.5, 0), (0, 6)],
    ]
    :note => [
      [(-4.6, 4), (-3.4, 2.2), (-1, 1.6), (0.7, 2.6), (0.2, 4.8), (-2, 6), (-4, 5.6)],
      [(-0.7, -2), (0.7, -2), (0.7, 2.6), (-0.7, 1.8)],
      [(-0.7, -6), (0.7, -6), (0.7, -2), (-0.7, -2)],
      [(0.7, -6), (4.4, -3), (4.2, -0.4), (0.7, -3.2)],
    ]
    :star => [
      [(0, 0), (-1.7, -1.9), (0, -6.3), (1.7, -1.9)],
      [(0, 0), (1.7, -1.9), (6.3, -1.7), (2.6, 1.2)],
      [(0, 0), (2.6, 1.2), (3.9, 5.7), (0, 3)],
      [(0, 0), (0, 3), (-3.9, 5.7), (-2.6, 1.2)],
      [(0, 0), (-2.6, 1.2), (-6.3, -1.7), (-1.7, -1.9)],
    ]
  }
}

test "an emblem keeps all of its tiles" {
  emblem = each(Emblem.all)
  var mason = Mason.new()
  emblem.lay(edit mason, point(100, 100), each(30.0, 60.0), Color { red: 9, green: 9, blue: 9 })
  expect mason.mosaic.tiles.size == emblem.outlines().size
}
