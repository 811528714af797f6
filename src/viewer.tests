// Reads a finished poster back from its SVG text, by the shapes and colors of its tiles.
import vectors
import ./alphabet
import ./color { Color, gold, rgb }
import ./emblem { Emblem }
import ./lettering { Style, width_of, write }
import ./mason { Mason }
import ./palette
import ./shape { Point, Shape, point }
import ./svg { svg_of }

pub data Piece { outline: Shape, center: Point, color: Color }

// `pieces` are in the order in which they were laid.
pub data Picture { description: Text, pieces: List<Piece> }

fn between(text: Str, opening: Str, closing: Str) -> Str {
  (text.cut_text(opening).1 else panic("it has {opening}")).cut_text(closing).0
}

fn pixels(tenths: Str?) -> F64 { F64(tenths?.to_int() else panic("it's a coordinate")) / 10 }

// The mason's nips add corners, so their average would be off center.
fn center_of_area(outline: Shape) -> Point {
  corners = outline.corners
  var sum = point(0, 0)
  for i in 2..corners.size {
    (a, b) = (corners[i - 1] - corners[0], corners[i] - corners[0])
    sum += (a + b).scale(a.cross(b) / 6)
  }

  if outline.area() > 0.01 { corners[0] + sum.scale(1 / outline.area()) } else { corners[0] }
}

fn piece_of(line: Str) -> Piece {
  outline = Shape.of(between(line, "points=\"", "\"").words().map(pair => {
    (x, y) = pair.cut(',')
    point(pixels(x), pixels(y))
  }))

  hex = between(line, "fill=\"#", "\"").parse_digits(16) else panic("it's a color")
  Piece { outline, center: center_of_area(outline), color: rgb(u32(hex)) }
}

pub fn picture_of(text: Str) -> Picture {
  Picture {
    description: between(text, "<desc>", "</desc>"),
    pieces: text.lines().filter(line => line.starts_with("<polygon")).map(line => piece_of(line)),
  }
}

pub fn pieces_of(mason: Mason) -> List<Piece> {
  picture_of(svg_of(mason.mosaic, 0, 0, "", "")).pieces
}

// How far a color is from the nearest mix of two others.
fn distance(color: Color, from: Color, to: Color) -> F64 {
  (offset, span) = (vector_of(color) - vector_of(from), vector_of(to) - vector_of(from))
  (offset - span.scale((offset.dot(span) / span.dot(span)).clamp(0, 1))).length()
}

fn vector_of(color: Color) -> vectors.Vec3<F64> { vectors.vec3(color.red, color.green, color.blue) }

// Whether a tile of the color `base` could look like this. The picture lights it by 0.1 to 1.77,
// and the mason again by 0.86 to 1.02.
pub fn is_shade_of(color: Color, base: Color) -> Bool {
  (dark, pale) = (base.lit(0.1), base.lit(1.77))
  for percent in 86..=102 {
    level = F64(percent) / 100
    for end in [dark, pale] {
      if distance(color, base.lit(level), end.lit(level)) < 2.2 { return true }
    }
  }

  false
}

test "gold and the ten bright colors can be told apart in any light" {
  colors = palette.colors_of(List.filled(10, 1)) + [gold]
  for level in 30..=170 by 10 {
    for color in colors {
      shade = color.lit(F64(level) / 100).lit(0.9)
      expect colors.filter(base => is_shade_of(shade, base)) == [color]
    }
  }
}

// The smallest upright box around some tiles.
pub data Box { left: F64, top: F64, right: F64, bottom: F64 }

fn box_around(points: [Point]) -> Box {
  var box = Box { left: points[0].x, top: points[0].y, right: points[0].x, bottom: points[0].y }
  for at in points {
    box = Box {
      left: min(box.left, at.x),
      top: min(box.top, at.y),
      right: max(box.right, at.x),
      bottom: max(box.bottom, at.y),
    }
  }

  box
}

pub fn box_of(pieces: [Piece]) -> Box {
  box_around(pieces.flat_map(piece => piece.outline.corners))
}

pub fn Box.center(self) -> Point { point(@left + @right, @top + @bottom).scale(0.5) }

// One place in the curtain.
pub data Cell { center: Point, color: Color, chip: Color? }

// Each strip runs from the hem to the top. `rest` is all that was laid after them.
pub data Curtain { strips: List<List<Cell>>, rest: List<Piece> }

// The curtain is laid first, a strip at a time, so a long way from one tile to the next is the end
// of a strip. The last strip is the one that reaches the frame.
pub fn Picture.curtain(self) -> Curtain {
  var strips = List<List<Cell>>(), start = 0
  for end in 1..=@pieces.size {
    if @pieces.get(end) is some(next) and (next.center - @pieces[end - 1].center).length() < 80 {
      continue
    }

    strips.push(cells_of(@pieces[start..end]))
    if box_of(@pieces[start..start + 2]).right > 2353 {
      return Curtain { strips, rest: @pieces[end..] }
    }

    start = end
  }

  panic("the curtain reaches the frame")
}

// A chip is a triangle, and is laid just after what's left of its stone. On a steep ripple it can
// be a mere splinter, which is known by its size.
fn cells_of(pieces: [Piece]) -> List<Cell> {
  var cells = List<Cell>(), end = pieces.size
  while end > 0 {
    last = pieces[end - 1].outline
    is_chipped =
      end > 1 and (is_triangle(last) or last.area() < 0.65 * pieces[end - 2].outline.area())
    parts = pieces[..end].last_items(if is_chipped { 2 } else { 1 })
    cells.push(Cell {
      center: box_of(parts).center(),
      color: parts[0].color,
      chip: parts.get(1)?.color,
    })

    end -= parts.size
  }

  cells.reversed()
}

// The mason may have added corners, but three of them still hold most of it.
fn is_triangle(outline: Shape) -> Bool {
  (corners, area) = (outline.corners[..], outline.area())
  for i, a in corners {
    for j, b in corners[..i] {
      if corners[..j].any(c => (b - a).cross(c - a).abs() / 2 > 0.8 * area) { return true }
    }
  }

  false
}

// The tiles of about this color whose centers are in the box. It has to be a bright one.
pub fn ink_in(pieces: [Piece], box: Box, color: Color) -> List<Piece> {
  pieces.filter(piece => {
    box.left < piece.center.x < box.right
      and box.top < piece.center.y < box.bottom
      and is_plainly(piece.color, color)
  })
}

// Whether a tile of the color `base` could look like this, with no lighting but the mason's.
pub fn is_plainly(color: Color, base: Color) -> Bool {
  min(distance(color, base.lit(0.86), base), distance(color, base, base.lit(1.02))) < 1
}

// Rounding can put a dent in an outline, so this measures to its furthest corner along each normal.
fn gap_to(piece: Piece, at: Point) -> F64 {
  gaps = piece.outline.sides().map(side => at.dot(side.normal) - piece.outline.reach(side.normal))
  gaps.max_by(gap => gap) else panic("a tile has sides")
}

// Whether these tiles spell the text. Each stroke has to be tiled from end to end, and each tile
// has to lie on a stroke.
pub fn spells(ink: [Piece], text: Str, height: F64) -> Bool {
  if ink.is_empty() { return false }
  scale = height / alphabet.cap_height
  spots = alphabet.spell(text).strokes.flat_map(stroke => shape.respaced(stroke, 0.5))
  shift = box_of(ink).center() - box_around(spots).center().scale(scale)
  places = spots.map(spot => shift + spot.scale(scale))
  for at in places {
    nearby = ink.filter(piece => (piece.center - at).length() < 8 * scale)
    if nearby.all(piece => gap_to(piece, at) > 0.7 * scale) { return false }
  }

  ink.all(piece => {
    // Crumbs fill the corners where strokes meet.
    reach = if piece.outline.area() < 1.5 * scale * scale { 1.8 } else { 1.05 }
    places.any(at => (piece.center - at).length() < reach * scale)
  })
}

// The same, for text that shrinks to fit its room, down to a height of 16.
pub fn spells_whole(ink: [Piece], text: Str, height: F64, room: F64) -> Bool {
  fitting = min(height, height * room / width_of(text, height))
  fitting >= 16 and spells(ink, text, fitting)
}

// Text that's too long even for that stops at an ellipsis, but has to use the room that it has. The
// ending comes after the ellipsis, and has to be whole.
pub fn spells_to_fit(ink: [Piece], text: Str, height: F64, room: F64, ending: Str = "") -> Bool {
  if width_of(text + ending, 16) <= room { return spells_whole(ink, text + ending, height, room) }

  var start = ""
  for letter in text.chars {
    start.push_char(letter)
    shortened = "{start.trim_end()}…{ending}"
    if room - 45 < width_of(shortened, 16) <= room and spells(ink, shortened, 16) { return true }
  }

  false
}

// Whether two pieces of lettering look the same, whatever they say. Each has to have tiles wherever
// the other does.
pub fn are_alike(a: [Piece], b: [Piece]) -> Bool { covers(a, b) and covers(b, a) }

fn covers(ink: [Piece], other: [Piece]) -> Bool {
  shift = box_of(ink).center() - box_of(other).center()
  other.all(tile => {
    at = tile.center + shift
    ink.any(piece => (piece.center - at).length() < 12 and gap_to(piece, at) < 1)
  })
}

test "the viewer sees when two names are lettered alike" {
  var inks = List<List<Piece>>()
  style = Style { height: each(16.0, 30.0), max_width: 500, color: gold }
  for i, text in ["Thị #3", "Thi #3", "Thi #8", "Thí #3"] {
    var mason = Mason.new()
    write(edit mason, text, point(100 + 225.2 * F64(i), 100), style)
    inks.push(pieces_of(mason))
  }

  expect inks.map(ink => are_alike(inks[0], ink)) == [true, true, false, false]
}

// At the smallest size, D is within a stroke's width of O.
test "the viewer reads each letter and digit as itself, and as no other" {
  letters = each("ABCEFGHIJKLMNOPQRSTUVWXYZ", "0123456789").char_list()
  style = Style { height: each(16.0, 19.0, 40.0), max_width: 500, color: gold }
  for letter in letters {
    var mason = Mason.new()
    write(edit mason, "×{letter}×", point(100, 100), style)
    ink = pieces_of(mason)
    expect letters.filter(other => spells(ink, "×{other}×", style.height)) == [letter]
  }
}

// An emblem that was found whole.
pub data Sighting { center: Point, size: F64, color: Color }

// Looks for a run of tiles that are a copy of the emblem, at any size from 25 up.
pub fn sightings_of(pieces: [Piece], emblem: Emblem) -> List<Sighting> {
  var mason = Mason.new()
  emblem.lay(edit mason, point(100, 100), 50, gold)
  model = pieces_of(mason)
  whole = box_of(model)

  var sightings = List<Sighting>()
  for start in 0..=pieces.size - model.size {
    run = pieces[start..start + model.size]
    box = box_of(run)
    scale = (box.right - box.left) / (whole.right - whole.left)
    var is_copy = scale > 0.45
    for i, tile in model {
      is_copy = is_copy
        and (run[i].center - box.center() - (tile.center - whole.center()).scale(scale)).length()
          < 5 * scale
        and 0.7 < run[i].outline.area() / (tile.outline.area() * scale * scale) < 1.3
    }

    if is_copy {
      sightings.push(Sighting { center: box.center(), size: 50 * scale, color: run[0].color })
    }
  }

  sightings
}
