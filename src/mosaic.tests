import ./color { gold }

fn tile_at(points: [(Coordinate, Coordinate)]) -> Tile {
  Tile.of(points.map(((x, y)) => Corner { x, y }), gold) else panic("it's a small polygon")
}

fn square(x: Coordinate, y: Coordinate, side: Int) -> Tile {
  tile_at([(x, y), (x + side, y), (x + side, y + side), (x, y + side)])
}

test "a tile is refused if it touches, crosses, holds or lies inside another" {
  var mosaic = Mosaic.new()
  expect mosaic.lay(square(450, 450, 100))
  for tile in [
    square(550, 450, 9),
    square(500, 500, 99),
    square(400, 400, 400),
    square(490, 490, 9),
  ] {
    expect not mosaic.lay(tile)
  }

  expect mosaic.tiles.size == 1
}

test "two triangles can share a square, with a slanted joint between them" {
  var mosaic = Mosaic.new()
  expect mosaic.lay(tile_at([(0, 0), (99, 0), (0, 99)]))
  expect mosaic.lay(tile_at([(100, 100), (100, 1), (1, 100)]))
}

type Place = Int where 0 <= it <= 1500
type Side = Int where 1 <= it <= cell_size

test "a square is laid whenever its place is free" (squares: List<(Place, Place, Side)>) {
  var mosaic = Mosaic.new(), laid = List<(Int, Int, Int)>()
  for (x, y, side) in squares {
    is_free =
      laid.all(((u, v, other)) => x > u + other or u > x + side or y > v + other or v > y + side)
    expect mosaic.lay(square(x, y, side)) == is_free
    if is_free { laid.push((x, y, side)) }
  }
}
