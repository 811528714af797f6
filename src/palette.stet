// Gives each rival a color. None of them is gold, which is kept for the seams.
import math { tau }
import ./color { Color, rgb }
import ./rivalry { Rival }

const bright = [
  rgb(0x35f09a),
  rgb(0xff4fa3),
  rgb(0x38b6ff),
  rgb(0xa56bff),
  rgb(0xff6542),
  rgb(0xe4f4ff),
  rgb(0xb4e830),
  rgb(0x4058f0),
  rgb(0xffb0c8),
  rgb(0x0fa8a0),
]

// The rivals who get a bright color and a place on the lake, in the order of the log. If there are
// too many for that, they're the top scorers.
pub fn featured(scores: [Int]) -> List<Rival> {
  claim result.size == min(scores.size, 10) and every rival in result { rival < scores.size }
  claim every i in 1..result.size { result[i - 1] < result[i] }

  // Nobody is left out for a rival who scored less, or who scored the same and came later.
  claim every other in 0..scores.size {
    result.has(other) or every rival in result {
      scores[rival] > scores[other] or (scores[rival] == scores[other] and rival < other)
    }
  }

  ranked = List.filled_by(scores.size, rival => Rival(rival)).sorted_by(rival => -scores[rival])
  ranked.first_items(bright.size).sorted()
}

pub fn colors_of(scores: [Int]) -> List<Color> {
  var colors = List.filled_by(scores.size, rival => muted(rival))
  for place, rival in featured(scores) { colors[rival] = bright[place] }
  colors
}

// Steps around the color wheel by the golden angle, so that neighbors in the log never look alike.
fn muted(rival: Rival) -> Color {
  hue = F64(rival) * 0.381966
  Color {
    red: 120 + 45 * (tau * hue).cos(),
    green: 135 + 45 * (tau * (hue - 0.33)).cos(),
    blue: 170 + 40 * (tau * (hue - 0.67)).cos(),
  }
}

expect featured([5, 0, 9]) == [0, 1, 2]
expect featured([1, 5, 5, 5, 5, 0, 5, 5, 5, 5, 5, 9]) == [1, 2, 3, 4, 6, 7, 8, 9, 10, 11]

test "no two rivals have the same color" {
  expect Set.of(colors_of(List.filled(100, 1)).map(color => color.hex())).size == 100
}
