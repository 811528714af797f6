import ./color { gold }

fn covered(mason: Mason) -> F64 {
  var area = 0.0
  for tile in mason.mosaic.tiles { area += outline_of(tile).area() }
  area
}

test "a tile in a free place is laid whole, less its joint" {
  var mason = Mason.new()
  mason.fit(Shape.box(10, 10, 24, 24), gold)
  expect mason.mosaic.tiles.size == 1 and 140 < covered(mason) < 180
}

test "a course is cut to fit around a tile that's in its way" {
  var mason = Mason.new()
  mason.set(Shape.regular(point(50, 20), 12, 4), gold)
  mason.course([point(10, 20), point(94, 20)], 14, 14, _ => gold)
  whole = Shape.box(10, 13, 94, 27)
  var inside = 0.0
  for tile in mason.mosaic.tiles { inside += outline_of(tile).within(whole).area() }
  expect inside > 0.72 * whole.area()
}

test "a course leaves out the tiles that have no color" {
  var mason = Mason.new()
  mason.course([point(10, 20), point(110, 20)], 10, 10, at => if at.x < 50 { gold } else { none })
  expect mason.mosaic.tiles.size == 4
}

test "paving covers a shape, and stays inside it" {
  var mason = Mason.new()
  area = Shape.regular(point(100, 100), 80, 5)
  mason.pave(area, 12, _ => gold)
  expect covered(mason) > 0.75 * area.area()
  for tile in mason.mosaic.tiles {
    expect outline_of(tile).within(area).area() > 0.99 * outline_of(tile).area()
  }
}

test "tiles that are dropped in a heap never share any area" (drops: List<(u8, u8, u8)>) {
  var mason = Mason.new()
  for (x, y, turn) in drops {
    mason.fit(Shape.regular(point(F64(20 + x % 32), F64(20 + y % 32)), 11, 4, F64(turn)), gold)
  }

  outlines = mason.mosaic.tiles.map(tile => outline_of(tile))
  for i, outline in outlines {
    for other in outlines[..i] { expect outline.within(other).area() == 0 }
  }
}
