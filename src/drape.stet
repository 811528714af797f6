// Hangs the curtain: a mesh whose rows bend with the ripples, and which twists at every seam.
import math { pi, tau }
import random
import ./curtain { Column, row_count }
import ./layout
import ./rivalry { Rivalry }
import ./shape { Point, Shape, point }

const ripple_height = 15.0
const ripple_length = 7.0  // in columns, from crest to crest
const ripple_drift = 7.0   // how many columns a ripple moves to the right as it climbs

// The mesh is a run of upright strips. A seam comes just before the column whose folds it shows.
pub data Strip { column: Size, is_seam: Bool }

pub type Drape {
  pub readonly strips: List<Strip>,
  edges: List<List<Point>>,  // on either side of each strip, from the hem to the top
  strengths: List<F64>,      // of the ripple that starts in each column
}

// Each column has one strip, in order. It has a seam just before it if it folds, and not otherwise.
pub spec fn are_strips_of(strips: [Strip], columns: [Column]) -> Bool {
  if columns.size == 0 { return strips.size == 0 }
  last = columns.size - 1
  width = if columns[last].folds > 0 { 2 } else { 1 }
  strips.size >= width
    and (every i, strip in strips[strips.size - width..] {
      strip.column == last and strip.is_seam == (i < width - 1)
    })
    and are_strips_of(strips[..strips.size - width], columns[..last])
}

pub fn hang(columns: [Column], rivalry: Rivalry) -> Drape {
  claim are_strips_of(result.strips, columns)

  var strips = List<Strip>()
  for i, column in columns {
    if column.folds > 0 { strips.push(Strip { column: i, is_seam: true }) }
    strips.push(Strip { column: i, is_seam: false })
  }

  xs = edge_positions(strips, columns)
  var seams = List<F64>()
  for i, strip in strips {
    if strip.is_seam { seams.push((xs[i] + xs[i + 1]) / 2) }
  }

  strengths = ripple_strengths(columns, rivalry)
  edges = List.filled_by(xs.size, i => {
    column = strips.get(i)?.column else columns.size
    hang_edge(xs[i], fullness(xs[i], seams), row => ripple(strengths, F64(column), row))
  })

  Drape { strips, edges, strengths }
}

// A shared seam is broader than a single one.
fn edge_positions(strips: [Strip], columns: [Column]) -> List<F64> {
  var ends: List<F64> = [0]
  for i, strip in strips {
    width = if not strip.is_seam {
      1.0
    } else if columns[strip.column].folds == 1 {
      1.1
    } else {
      1.6
    }

    ends.push(ends[i] + width)
  }

  ends.map(end => layout.left + (layout.right - layout.left) * end / ends[strips.size])
}

// How much of its height the curtain has here. It narrows as it turns edge on at a seam, though
// less where seams crowd together, since it would have no room to open out again.
fn fullness(x: F64, seams: [F64]) -> F64 {
  var least = 1.0
  for seam in seams {
    var room = 300.0
    for other in seams {
      if other != seam { room = min(room, (other - seam).abs()) }
    }

    depth = 0.18 + 0.28 * room / 300
    least = min(least, 1 - depth * (-((x - seam).abs() / (28 + 0.24 * room)).pow(1.3)).exp())
  }

  least
}

fn hang_edge(x: F64, fullness: F64, lift: fn(F64) -> F64) -> List<Point> {
  across = (x - layout.left) / (layout.right - layout.left)
  middle =
    layout.curtain_middle + 48 * (tau * 1.15 * across + 0.7).sin() + 18 * (tau * 2.9 * across).sin()
  row_height = layout.curtain_height * fullness * (0.8 + 0.2 * min(across * 3, 1)) / F64(row_count)

  // The lean depends on y alone, so it can't make rows cross. It fades out toward the frame.
  lean = 62 * min((pi * across).sin() * 2.2, 1)
  var edge = List<Point>()
  for row in 0..=row_count {
    rise = F64(row - row_count / 2) * row_height + lift(F64(row)) * ripple_height * fullness
    y = min(middle - rise, (edge.last()?.y else layout.height) - 0.6 * row_height)
    edge.push(point(x + lean * ((layout.curtain_middle - y) / 215).sin(), y))
  }

  edge
}

// A column's ripple grows with the points scored in it. If every column rippled equally, the waves
// would cancel out, so each is damped by a stronger neighbor, and chance breaks the ties.
// A ripple that has the sky to itself can be larger.
fn ripple_strengths(columns: [Column], rivalry: Rivalry) -> List<F64> {
  var rng = random.new(2), raw = List<F64>()
  for column in columns {
    points = column.new_whistles(rivalry).sum(whistle => whistle.points)
    raw.push(F64(points).pow(0.35) * (0.75 + 0.25 * rng.float()))
  }

  strongest = largest(raw)
  List.filled_by(raw.size, i => {
    if raw[i] == 0 { return 0.0 }
    nearby = largest(raw[max(i - 2, 0)..min(i + 3, raw.size)])
    is_alone = raw[max(i - 5, 0)..min(i + 6, raw.size)].count(other => other > 0) == 1
    size = (0.4 + 0.6 * raw[i] / strongest) * (if is_alone { 1.8 } else { 1.0 })
    size * (0.12 + 0.88 * (raw[i] / nearby).powi(24))
  })
}

fn largest(values: [F64]) -> F64 { values.max_by(value => value) else panic("there's a column") }

// The height of all the ripples together at one place, from about -1.5 to 1.5.
fn ripple(strengths: [F64], column: F64, row: F64) -> F64 {
  climbed = row / F64(row_count)
  var sum = 0.0
  for start, strength in strengths {
    past_crest = column - F64(start) - 1 - ripple_drift * climbed * climbed
    if strength == 0 or past_crest.abs() > 2 * ripple_length { continue }
    spread = if past_crest < 0 { 2.6 } else { 4.5 + 2 * climbed }
    sum += strength * (tau * past_crest / ripple_length).cos()
      * (-(past_crest / spread).powi(2)).exp()
  }

  1.8 * (sum / 1.7).tanh()
}

pub fn Drape.ripple_at(self, column: Size, row: Size) -> F64 {
  ripple(@strengths, F64(column) + 0.5, F64(row) + 0.5)
}

pub fn Drape.cell(self, strip: Size, row: Size) -> Shape {
  (left, right) = (@edges[strip], @edges[strip + 1])
  Shape.of([left[row + 1], right[row + 1], right[row], left[row]])
}

// The line along the bottom of a row, from left to right.
pub fn Drape.line(self, row: Size) -> List<Point> { @edges.map(edge => edge[row]) }

// The strip that's nearest to x in this row.
pub fn Drape.strip_at(self, x: F64, row: Size) -> Strip {
  @strips[@edges[1..@strips.size].partition_point(edge => edge[row].x < x)]
}

// The point halfway across a column, on the line along the bottom of a row.
pub fn Drape.middle_of(self, column: Size, row: Size) -> Point {
  strip = @strips.find(Strip { column, is_seam: false }) else panic("each column has a strip")
  @edges[strip][row].mix(@edges[strip + 1][row], 0.5)
}
