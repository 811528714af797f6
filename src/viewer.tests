// Reads a finished poster back from its SVG text, by the shapes and colors of its tiles.
import vectors
import ./color { Color, gold, rgb }
import ./palette
import ./shape { Point, Shape, point }

pub data Piece { outline: Shape, center: Point, color: Color }

// `pieces` are in the order in which they were laid.
pub data Picture { description: Text, pieces: List<Piece> }

fn between(text: Str, opening: Str, closing: Str) -> Str {
  (text.cut_text(opening).1 else panic("it has {opening}")).cut_text(closing).0
}

fn pixels(tenths: Str?) -> F64 { F64(tenths?.to_int() else panic("it's a coordinate")) / 10 }

fn piece_of(line: Str) -> Piece {
  outline = Shape.of(between(line, "points=\"", "\"").words().map(pair => {
    (x, y) = pair.cut(',')
    point(pixels(x), pixels(y))
  }))

  hex = between(line, "fill=\"#", "\"").parse_digits(16) else panic("it's a color")
  Piece { outline, center: outline.center(), color: rgb(u32(hex)) }
}

pub fn picture_of(svg: Str) -> Picture {
  Picture {
    description: between(svg, "<desc>", "</desc>"),
    pieces: svg.lines().filter(line => line.starts_with("<polygon")).map(line => piece_of(line)),
  }
}

// How far a color is from the nearest mix of two others.
fn distance(color: Color, from: Color, to: Color) -> F64 {
  (offset, span) = (vector_of(color) - vector_of(from), vector_of(to) - vector_of(from))
  (offset - span.scale((offset.dot(span) / span.dot(span)).clamp(0, 1))).length()
}

fn vector_of(color: Color) -> vectors.Vec3<F64> { vectors.vec3(color.red, color.green, color.blue) }

// Whether a tile of the color `base` could look like this. The picture lights it by 0.1 to 1.77,
// and the mason again by 0.86 to 1.02.
pub fn is_shade_of(color: Color, base: Color) -> Bool {
  (dark, pale) = (base.lit(0.1), base.lit(1.77))
  for percent in 86..=102 {
    level = F64(percent) / 100
    for end in [dark, pale] {
      if distance(color, base.lit(level), end.lit(level)) < 2.2 { return true }
    }
  }

  false
}

test "gold and the ten bright colors can be told apart in any light" {
  colors = palette.colors_of(List.filled(10, 1)) + [gold]
  for level in 30..=170 by 10 {
    for color in colors {
      shade = color.lit(F64(level) / 100).lit(0.9)
      expect colors.filter(base => is_shade_of(shade, base)) == [color]
    }
  }
}

// The smallest upright box around some tiles.
pub data Box { left: F64, top: F64, right: F64, bottom: F64 }

pub fn box_of(pieces: [Piece]) -> Box {
  var box = Box { left: F64.infinity(), top: F64.infinity(), right: 0, bottom: 0 }
  for piece in pieces {
    for at in piece.outline.corners {
      box = Box {
        left: min(box.left, at.x),
        top: min(box.top, at.y),
        right: max(box.right, at.x),
        bottom: max(box.bottom, at.y),
      }
    }
  }

  box
}

pub fn Box.center(self) -> Point { point(@left + @right, @top + @bottom).scale(0.5) }

// One place in the curtain.
pub data Cell { center: Point, color: Color, chip: Color? }

// Each strip runs from the hem to the top. `rest` is all that was laid after them.
pub data Curtain { strips: List<List<Cell>>, rest: List<Piece> }

// The curtain is laid first, a strip at a time, so a long way from one tile to the next is the end
// of a strip. The last strip is the one that reaches the frame.
pub fn Picture.curtain(self) -> Curtain {
  var strips = List<List<Cell>>(), start = 0
  for end in 1..=@pieces.size {
    if @pieces.get(end) is some(next) and (next.center - @pieces[end - 1].center).length() < 80 {
      continue
    }

    strips.push(cells_of(@pieces[start..end]))
    if box_of(@pieces[start..start + 2]).right > 2353 {
      return Curtain { strips, rest: @pieces[end..] }
    }

    start = end
  }

  panic("the curtain reaches the frame")
}

// A chip is a triangle, and is laid just after what's left of its stone. On a steep ripple it can
// be a mere splinter, which is known by its size.
fn cells_of(pieces: [Piece]) -> List<Cell> {
  var cells = List<Cell>(), end = pieces.size
  while end > 0 {
    last = pieces[end - 1].outline
    is_chipped =
      end > 1 and (is_triangle(last) or last.area() < 0.65 * pieces[end - 2].outline.area())
    parts = pieces[..end].last_items(if is_chipped { 2 } else { 1 })
    cells.push(Cell {
      center: box_of(parts).center(),
      color: parts[0].color,
      chip: parts.get(1)?.color,
    })

    end -= parts.size
  }

  cells.reversed()
}

// The mason may have added corners, but three of them still hold most of it.
fn is_triangle(outline: Shape) -> Bool {
  (corners, area) = (outline.corners[..], outline.area())
  for i, a in corners {
    for j, b in corners[..i] {
      if corners[..j].any(c => (b - a).cross(c - a).abs() / 2 > 0.8 * area) { return true }
    }
  }

  false
}
