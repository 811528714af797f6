// The tiles that have been laid. Corners are whole numbers, and are written to the SVG as they are,
// so the rule against overlaps is exact.
import ./color { Color }

pub type Coordinate = Int where 0 <= it <= 100_000
pub data Corner { x: Coordinate, y: Coordinate }
pub data Bounds { left: Coordinate, top: Coordinate, right: Coordinate, bottom: Coordinate }

// Tiles are filed in square cells by the top left of their bounds, and none is larger than a cell.
// The tallest tiles are on a steep ripple beside a seam, and reach about 450.
pub const cell_size = 800

pub type Tile { pub readonly corners: List<Corner>, pub readonly color: Color, bounds: Bounds }
  claim every corner in @corners {
    @bounds.left <= corner.x <= @bounds.right and @bounds.top <= corner.y <= @bounds.bottom
  }
  claim @bounds.right - @bounds.left <= cell_size and @bounds.bottom - @bounds.top <= cell_size

// Returns none if there are fewer than three corners, or the tile would be too large.
pub fn Tile.of(take corners: List<Corner>, color: Color) -> Tile? {
  if corners.size < 3 { return none }
  bounds = bounds_of(corners)
  if bounds.right - bounds.left > cell_size or bounds.bottom - bounds.top > cell_size {
    return none
  }

  Tile { corners, color, bounds }
}

fn bounds_of(corners: [Corner]) -> Bounds {
  claim every corner in corners {
    result.left <= corner.x <= result.right and result.top <= corner.y <= result.bottom
  }

  var left = corners[0].x, right = left, top = corners[0].y, bottom = top
  for corner in corners {
    left = min(left, corner.x)
    right = max(right, corner.x)
    top = min(top, corner.y)
    bottom = max(bottom, corner.y)
  }

  Bounds { left, top, right, bottom }
}

fn Bounds.meets(self, other: Bounds) -> Bool {
  @left <= other.right and other.left <= @right and @top <= other.bottom and other.top <= @bottom
}

// Looking along (dx, dy), every corner of `near` comes before every corner of `far`.
spec fn lies_before(near: [Corner], far: [Corner], dx: Int, dy: Int) -> Bool {
  every p in near {
    every q in far { p.x * dx + p.y * dy < q.x * dx + q.y * dy }
  }
}

// A straight line can be drawn between the two outlines without touching either.
spec fn are_apart(a: [Corner], b: [Corner]) -> Bool {
  any dx: Int {
    any dy: Int { lies_before(a, b, dx, dy) }
  }
}

// Tries a line parallel to each side of either outline, which is enough for convex ones.
fn has_gap(a: [Corner], b: [Corner]) -> Bool {
  claim if result { are_apart(a, b) }

  has_gap_along_side(a, a, b) or has_gap_along_side(b, a, b)
}

fn has_gap_along_side(outline: [Corner], a: [Corner], b: [Corner]) -> Bool {
  claim if result { are_apart(a, b) }

  for i, from in outline {
    to = outline[(i + 1) % outline.size]
    (dx, dy) = (to.y - from.y, from.x - to.x)
    if comes_before(a, b, dx, dy) or comes_before(a, b, -dx, -dy) { return true }
  }

  false
}

fn comes_before(near: [Corner], far: [Corner], dx: Int, dy: Int) -> Bool {
  claim if result { are_apart(near, far) }

  is_before = near.all(p => far.all(q => p.x * dx + p.y * dy < q.x * dx + q.y * dy))
  prove if is_before { lies_before(near, far, dx, dy) }
  is_before
}

pub type Mosaic { pub readonly tiles: List<Tile> = [], cells: Map<(Int, Int), List<Size>> = Map() }
  // No two tiles overlap, or even touch.
  claim every i in 0..@tiles.size {
    every j in 0..i { are_apart(@tiles[j].corners, @tiles[i].corners) }
  }
  claim every i, tile in @tiles {
    @cells.get(cell_of(tile.bounds)) is some(filed) and filed.has(i)
  }

fn cell_of(bounds: Bounds) -> (Int, Int) { (bounds.left / cell_size, bounds.top / cell_size) }

pub fn Mosaic.new() -> Mosaic { Mosaic {} }

// Returns the position of each tile whose bounds meet these.
pub fn Mosaic.near(self, bounds: Bounds) -> List<Size> {
  claim every i, tile in @tiles {
    if tile.bounds.meets(bounds) { result.has(i) }
  }

  var found = List<Size>()
  for column in bounds.left / cell_size - 1..bounds.right / cell_size + 1 {
    for row in bounds.top / cell_size - 1..bounds.bottom / cell_size + 1 {
      invariant every i, tile in @tiles {
        if tile.bounds.meets(bounds) and cell_of(tile.bounds) < (column, row) { found.has(i) }
      }

      if @cells.get((column, row)) is some(filed) {
        found.append(filed.filter(i => @tiles[i].bounds.meets(bounds)))
      }
    }
  }

  found
}

proof fn apart_unless_bounds_meet(a: Tile, b: Tile) {
  claim a.bounds.meets(b.bounds) or are_apart(a.corners, b.corners)

  prove if a.bounds.right < b.bounds.left { lies_before(a.corners, b.corners, 1, 0) }
  prove if b.bounds.right < a.bounds.left { lies_before(a.corners, b.corners, -1, 0) }
  prove if a.bounds.bottom < b.bounds.top { lies_before(a.corners, b.corners, 0, 1) }
  prove if b.bounds.bottom < a.bounds.top { lies_before(a.corners, b.corners, 0, -1) }
}

// Adds the tile and returns true, unless it would touch one that's there.
pub fn Mosaic.lay(edit self, take tile: Tile) -> Bool {
  claim identical(@tiles, if result { old @tiles + [old tile] } else { old @tiles })

  if not @near(tile.bounds).all(i => has_gap(@tiles[i].corners, tile.corners)) { return false }
  prove every other in @tiles { are_apart(other.corners, tile.corners) } by {
    apart_unless_bounds_meet(other, tile)
  }

  @cells.get_or_insert(cell_of(tile.bounds), []).push(@tiles.size)
  @tiles.push(tile)
  true
}
