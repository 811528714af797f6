// Convex outlines, and the rows of them that follow a path. Lengths are in pixels, and y runs down.
import math { tau }
import vectors

pub type Point = vectors.Vec2<F64>

pub fn point(x: F64, y: F64) -> Point { vectors.vec2(x, y) }

pub fn direction(angle: F64) -> Point { point(angle.cos(), angle.sin()) }

// A straight cut. It keeps the points that are at most `reach` along `normal`, a unit vector.
pub data Cut { normal: Point, reach: F64 }

pub fn Cut.deeper(self, by: F64) -> Cut { Cut { ..self, reach: @reach - by } }

pub fn Cut.opposite(self) -> Cut { Cut { normal: -@normal, reach: -@reach } }

// The corners run clockwise. A shape that has been cut away altogether has none.
pub type Shape { pub readonly corners: List<Point> }

pub fn Shape.of(take corners: List<Point>) -> Shape {
  var shape = Shape { corners }
  if shape.area() < 0 { shape.corners.reverse() }
  shape
}

pub fn Shape.box(left: F64, top: F64, right: F64, bottom: F64) -> Shape {
  Shape.of([point(left, top), point(right, top), point(right, bottom), point(left, bottom)])
}

pub fn Shape.regular(center: Point, radius: F64, sides: Int, turn: F64 = 0) -> Shape {
  Shape.of(
    List.filled_by(sides, i => center + direction(turn + tau * F64(i) / F64(sides)).scale(radius))
  )
}

fn Shape.corner_after(self, i: Size) -> Point { @corners[(i + 1) % @corners.size] }

pub fn Shape.area(self) -> F64 {
  var twice = 0.0
  for i, corner in @corners { twice += corner.cross(@corner_after(i)) }
  twice / 2
}

// About how wide the shape is at its narrowest. A square's is half its side.
pub fn Shape.girth(self) -> F64 {
  var perimeter = 0.0
  for i, corner in @corners { perimeter += (@corner_after(i) - corner).length() }
  if perimeter > 0 { 2 * @area() / perimeter } else { 0 }
}

pub fn Shape.center(self) -> Point {
  var sum = point(0, 0)
  for corner in @corners { sum += corner }
  sum.scale(1 / F64(@corners.size))
}

// How far the shape extends along a unit vector.
pub fn Shape.reach(self, toward: Point) -> F64 {
  var furthest = -F64.infinity()
  for corner in @corners { furthest = max(furthest, corner.dot(toward)) }
  furthest
}

// The cuts that would leave just this shape.
pub fn Shape.sides(self) -> List<Cut> {
  var sides = List<Cut>()
  for i, corner in @corners {
    along = (@corner_after(i) - corner).normalize() else continue
    normal = point(along.y, -along.x)
    sides.push(Cut { normal, reach: corner.dot(normal) })
  }

  sides
}

pub fn Shape.cut(self, cut: Cut) -> Shape {
  var kept = List<Point>()
  for i, from in @corners {
    to = @corner_after(i)
    (from_over, to_over) = (from.dot(cut.normal) - cut.reach, to.dot(cut.normal) - cut.reach)
    if from_over <= 0 { kept.push(from) }
    if from_over * to_over < 0 { kept.push(from.mix(to, from_over / (from_over - to_over))) }
  }

  Shape { corners: kept }
}

pub fn Shape.within(self, other: Shape) -> Shape {
  var kept = copy self
  for side in other.sides() { kept = kept.cut(side) }
  kept
}

// Cuts the shape across its middle both ways, in line with its first side.
pub fn Shape.quarters(self) -> List<Shape> {
  side = @sides().first() else return []
  normals = [side.normal, side.normal.perpendicular()]
  [across, along] = normals.map(normal => Cut { normal, reach: @center().dot(normal) }) else {
    panic("there are two")
  }

  halves = [@cut(across), @cut(across.opposite())]
  halves.flat_map(half => [half.cut(along), half.cut(along.opposite())].map(quarter => quarter))
}

// Returns evenly spaced points along a path, about `step` apart, including both of its ends.
pub fn respaced(path: [Point], step: F64) -> List<Point> {
  var distances: List<F64> = [0]
  for i in 1..path.size {
    distances.push(distances[i - 1] + (path[i] - path[i - 1]).length())
  }

  length = distances[path.size - 1]
  steps = max((length / step).round().to_int() else panic("a path has a length"), 1)
  var points: List<Point> = [path[0]]
  for i in 1..steps {
    wanted = length * F64(i) / F64(steps)
    after = distances.partition_point(distance => distance < wanted)
    part = (wanted - distances[after - 1]) / (distances[after] - distances[after - 1])
    points.push(path[after - 1].mix(path[after], part))
  }

  points + [path[path.size - 1]]
}

// Returns a tile for each step of a path, with the joints angled to follow its bends.
pub fn row_along(path: [Point], width: F64) -> List<Shape> {
  normals =
    List.filled_by(path.size - 1, i => (path[i + 1] - path[i]).normalize_or_zero().perpendicular())
  offsets = List.filled_by(path.size, i => {
    (before, after) = (normals[max(i - 1, 0)], normals[min(i, normals.size - 1)])
    (before + after).scale(width / 2 / max(1 + before.dot(after), 1))
  })

  List.filled_by(path.size - 1, i => {
    (from, to) = (path[i], path[i + 1])
    Shape.of([from - offsets[i], to - offsets[i + 1], to + offsets[i + 1], from + offsets[i]])
  })
}
