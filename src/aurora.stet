// Lays the curtain's tiles: the bands, the chips and the seams of gold.
import ./color { Color, gold }
import ./contour { Contour }
import ./curtain { Chip, Column, chip_life, row_count, weave }
import ./drape { Drape, are_strips_of, hang }
import ./lead { are_true_changes }
import ./mason { Mason }
import ./palette
import ./rivalry { Rivalry }
import ./shape { Point, Shape, respaced, row_along }
import ./story { Story }

pub data Aurora { columns: List<Column>, drape: Drape, colors: List<Color> }

pub fn aurora_of(rivalry: Rivalry, story: Story) -> Aurora {
  proved require are_true_changes(rivalry, story.changes)
  claim result.columns == weave(rivalry, story.changes)
  claim are_strips_of(result.drape.strips, result.columns)

  columns = weave(rivalry, story.changes)
  colors = palette.colors_of(rivalry.final_scores())
  Aurora { drape: hang(columns, rivalry), columns, colors }
}

// This has to come first, while the wall is bare, because none of these tiles may be cut.
pub fn Aurora.lay(self, edit mason: Mason) {
  for i, strip in @drape.strips {
    ray = mason.between(0.86, 1.06)
    for row in 0..row_count {
      cell = @drape.cell(i, row)
      if strip.is_seam {
        mason.set(
          cell,
          gold.lit(mason.between(0.88, 1.1) + (if row % 4 == 0 { 0.35 } else { 0.0 })),
        )
        continue
      }

      stone = @columns[strip.column].stone_in(row)
      shade = @colors[stone.owner].lit(ray * @light(strip.column, row))
      match stone.chip {
        some(chip) => @lay_chipped(edit mason, cell, shade, chip)
        none => mason.set(cell, shade)
      }
    }
  }

  (hem, top) = (@drape.line(0), @drape.line(row_count))
  for i, strip in @drape.strips {
    if not strip.is_seam { continue }
    length = if @columns[strip.column].folds == 1 { 13 } else { 5 }  // A shared seam has a number.
    lay_piping(edit mason, hem[..i + 2].last_items(length).reversed())
    lay_piping(edit mason, top[i..].first_items(length))
  }
}

// The seam is the curtain's own edge, seen as it crosses over. So the gold comes in along the hem,
// and goes out along the top, thinning as it goes.
fn lay_piping(edit mason: Mason, edge: [Point]) {
  path = respaced(edge, 11)
  for i in 1..path.size {
    width = 3 + 11 * (1 - F64(i) / F64(path.size))
    outward = -(path[i] - path[i - 1]).normalize_or_zero().perpendicular().scale(width / 2 + 0.6)
    for place in row_along([path[i - 1] + outward, path[i] + outward], width) {
      mason.fit(place, gold.lit(mason.between(0.9, 1.3)))
    }
  }
}

// Each band is brightest at its foot, as a real aurora is. A ripple's crest catches the light, and
// the cloth is in shadow as it comes out from behind a fold.
fn Aurora.light(self, at: Size, row: Size) -> F64 {
  column = @columns[at]
  owner = column.stone_in(row).owner
  var foot = row
  while foot > 0 and column.stone_in(foot - 1).owner == owner { foot -= 1 }

  height = F64(row - foot) / F64(max(column.counts[owner], 6))
  var level =
    (if row == foot { 1.36 } else { 1.16 }) - 0.58 * height + 0.17 * @drape.ripple_at(at, row)
  for back in 0..min(4, at + 1) {
    if @columns[at - back].folds > 0 { return level * (0.62 + 0.1 * F64(back)) }
  }

  level
}

// Breaks one corner off the tile. The chip shrinks as the theft gets older.
fn Aurora.lay_chipped(self, edit mason: Mason, cell: Shape, shade: Color, chip: Chip) {
  corner = mason.between(0, 4).floor().to_int_clamped(0, 3)
  (tip, next, previous) =
    (cell.corners[corner], cell.corners[(corner + 1) % 4], cell.corners[(corner + 3) % 4])
  size = 0.9 - 0.45 * F64(chip.age) / F64(chip_life - 1)
  piece = Shape.of([tip, tip.mix(next, size), tip.mix(previous, size)])
  break_line =
    piece.sides().min_by(side => tip.dot(side.normal) - side.reach) else panic("a chip has sides")
  mason.set(cell.cut(break_line.opposite()), shade)
  mason.set(piece, @colors[chip.victim].lit(1.15))
}

pub fn Aurora.hem(self) -> Contour { Contour.through(@drape.line(0)) }

pub fn Aurora.top(self) -> Contour { Contour.through(@drape.line(row_count)) }

// The color of the curtain at some height from 0 at the hem to 1 at the top, for the light that it
// casts on the sky and the ice.
pub fn Aurora.color_at(self, x: F64, height: F64) -> Color {
  row = (height * F64(row_count)).to_int_clamped(0, row_count - 1)
  strip = @drape.strip_at(x, row)
  if strip.is_seam { gold } else { @colors[@columns[strip.column].stone_in(row).owner] }
}
