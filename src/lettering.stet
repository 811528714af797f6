// Lays words in tiles that follow the strokes of each letter.
import unicode
import ./alphabet { cap_height, spell }
import ./color { Color }
import ./mason { Mason }
import ./shape { Point, point, respaced, row_along }

const least_height = 16.0  // Smaller letters would crumble.
const pen_width = 2.1      // on the alphabet's grid

pub data Style { height: F64, max_width: F64, color: Color }

pub fn width_of(text: Str, height: F64) -> F64 {
  (spell(text).width + pen_width) * height / cap_height
}

// Whether the text can be written without being cut short.
pub fn fits(text: Str, max_width: F64) -> Bool { width_of(text, least_height) <= max_width }

// The words that are written in this width. Text that's too long is cut short before its ending.
pub fn cut_to_fit(text: Str, max_width: F64, ending: Str) -> Text {
  if fits(text + ending, max_width) { return text + ending }

  var kept = ""
  for letter in unicode.graphemes(text) {
    if not fits("{kept}{letter}…{ending}", max_width) { break }
    kept += letter
  }

  "{kept.trim_end()}…{ending}"
}

// Text that's too wide is made smaller, and if that isn't enough it's cut short.
fn fitted(text: Str, style: Style, ending: Str = "") -> (Text, F64) {
  words = cut_to_fit(text, style.max_width, ending)
  if words != text + ending { return (words, least_height) }
  (words, min(style.height * style.max_width / width_of(words, style.height), style.height))
}

// `ending` follows the text, and stays whole even if the text is cut short.
pub fn write(edit mason: Mason, text: Str, center: Point, style: Style, ending: Str = "") {
  (words, height) = fitted(text, style, ending)
  line = spell(words)
  scale = height / cap_height
  origin = center - point(line.width, cap_height).scale(scale / 2)
  for stroke in line.strokes {
    lay_stroke(
      edit mason,
      stroke.map(at => origin + at.scale(scale)),
      pen_width * scale,
      style.color,
    )
  }
}

// Lays a row of tiles through each of these points, with square ends. One point makes a dot.
pub fn lay_stroke(edit mason: Mason, points: [Point], width: F64, color: Color) {
  last = points.size - 1
  var corners = copy points
  if last == 0 {
    corners = [points[0] - point(0, width / 2), points[0] + point(0, width / 2)]
  } else {
    corners[0] += (points[0] - points[1]).normalize_or_zero().scale(width / 2)
    corners[last] += (points[last] - points[last - 1]).normalize_or_zero().scale(width / 2)
  }

  var joints: List<Point> = [corners[0]]
  for i in 1..corners.size {
    joints.extend(respaced(corners[i - 1..i + 1], max(1.15 * width, 8))[1..])
  }

  for place in row_along(joints, width) { mason.fit(place, color) }
}
