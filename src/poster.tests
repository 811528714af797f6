import ./examples { daily }
import ./mason { outline_of }
import ./mosaic { Bounds }
import ./shape { Shape }

// How much of a square of the poster has tiles on it, from 0 to 1.
fn coverage(mosaic: Mosaic, x: Int, y: Int, side: Int) -> F64 {
  square = Shape.box(F64(x), F64(y), F64(x + side), F64(y + side))
  bounds = Bounds { left: 10 * x, top: 10 * y, right: 10 * (x + side), bottom: 10 * (y + side) }
  var area = 0.0
  for i in mosaic.near(bounds) { area += outline_of(mosaic.tiles[i]).within(square).area() }
  area / square.area()
}

test "the poster has no bare patch, and no tile is off its edge" {
  set_time_limit(120s)
  rivalry = daily(each("A", "ABBCCCDDDDAAAA", "AB" + "BAAB".repeat(300)))
  mosaic = poster_of(rivalry, "Dishes").mosaic
  for x in 20..2360 by 20 {
    for y in 20..1880 by 20 { expect coverage(mosaic, x, y, 20) > 0.45 }
  }

  for tile in mosaic.tiles {
    expect tile.corners.all(corner => corner.x < 24_000 and corner.y < 19_200)
  }
}
