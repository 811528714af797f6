// A stroke alphabet of capitals. Each point is two hex digits, x and then y, on a grid where a
// letter runs from y = 0 at the top to c at the foot. A bar lifts the pen.
import unicode
import ./shape { Point, point }

pub const cap_height = 12.0

table letter_strokes(letter: Char) -> Str? {
  'A'               => "0c 40|40 8c|28 68"
  'B'               => "00 0c|00 40 61 73 65 46 06|46 67 79 6b 4c 0c"
  'C'               => "82 60 30 12 05 07 1a 3c 6c 8a"
  'D'               => "00 0c|00 40 72 85 87 7a 4c 0c"
  'E'               => "00 0c|00 60|06 56|0c 6c"
  'F'               => "00 0c|00 60|06 56"
  'G'               => "82 60 30 12 05 07 1a 3c 6c 8a 87|57 87"
  'H'               => "00 0c|80 8c|06 86"
  'I'               => "00 0c"
  'J'               => "50 59 4b 2c 0b"
  'K'               => "00 0c|70 07|35 7c"
  'L'               => "00 0c|0c 6c"
  'M'               => "0c 00|ac a0|00 59|59 a0"
  'N'               => "0c 00|8c 80|00 8c"
  'O'               => "30 60 82 95 97 8a 6c 3c 1a 07 05 12 30"
  'P'               => "00 0c|00 40 61 73 75 57 07"
  'Q'               => "30 60 82 95 97 8a 6c 3c 1a 07 05 12 30|69 9d"
  'R'               => "00 0c|00 40 61 73 65 46 06|47 7c"
  'S'               => "71 50 20 02 04 25 57 78 7a 5c 2c 0b"
  'T'               => "00 80|40 4c"
  'U'               => "00 08 1b 3c 5c 7b 88 80"
  'V'               => "00 4c|4c 80"
  'W'               => "00 3c|9c c0|3c 62|62 9c"
  'X'               => "00 8c|80 56|36 0c"
  'Y'               => "47 4c|00 47|80 47"
  'Z'               => "00 70|0c 7c|70 0c"
  'Æ'               => "60 6c|0c 50|60 b0|66 a6|6c bc|28 68"
  'Œ'               => "60 6c|60 30 12 05 07 1a 3c 6c|60 b0|66 a6|6c bc"
  'Ø'               => "30 60 82 95 97 8a 6c 3c 1a 07 05 12 30|0d 90"
  'Ł'               => "20 2c|2c 8c|08 54"
  'Þ'               => "00 0c|03 43 64 76 68 49 09"
  'Ð' or 'Đ'        => "20 2c|20 50 82 95 97 8a 5c 2c|06 56"
  '0'               => "20 50 73 79 5c 2c 09 03 20"
  '1'               => "30 3c|02 30"
  '2'               => "0c 7c|02 20 50 72 74 0c"
  '3'               => "01 20 50 72 74 56 36|56 78 7a 5c 2c 0b"
  '4'               => "60 6c|09 89|60 09"
  '5'               => "10 70|10 05|05 45 77 7a 5c 2c 0b"
  '6'               => "60 30 12 06 0a 2c 5c 7a 77 55 25 07"
  '7'               => "00 70|70 2c"
  '8'               => "20 50 72 74 56 26 04 02 20|26 08 0a 2c 5c 7a 78 56"
  '9'               => "1c 4c 6a 76 72 50 20 02 05 27 57 75"
  ' '               => ""
  '.'               => "0c"
  ','               => "1c 0e"
  ':'               => "04|0c"
  '·'               => "06"
  '…'               => "0c|3c|6c"
  '!'               => "00 08|0c"
  '?'               => "02 20 40 62 64 36 38|3c"
  '-' or '–' or '—' => "07 47"
  '_'               => "0d 6d"
  '+'               => "07 67|34 3a"
  '×'               => "05 6b|65 0b"
  '/'               => "0c 50"
  '('               => "20 04 08 2c"
  ')'               => "00 24 28 0c"
  '\'' or '’'       => "10 03"
  '"'               => "00 03|30 33"
  '#'               => "30 1c|70 5c|04 84|08 88"
  '&'               => "8c 14 12 20 40 52 54 08 0a 2c 5c 87"
  '@'               => "64 44 36 48 78 96 82 60 30 12 06 1a 3c 7c"
  else              => none
}

// Accents are drawn in a box that's 4 wide, above the letter or, for a tail, below it.
table accent_strokes(mark: Char) -> Str? {
  '\u{300}'                           => "10 31"
  '\u{301}'                           => "11 30"
  '\u{302}'                           => "01 20 41"
  '\u{303}'                           => "01 20 41 60"
  '\u{304}'                           => "01 41"
  '\u{306}' or '\u{30c}'              => "00 21 40"
  '\u{307}' or '\u{30a}'              => "21"
  '\u{308}' or '\u{30b}'              => "01|41"
  '\u{326}' or '\u{327}' or '\u{328}' => "20 11"
  else                                => none
}

fn points_of(strokes: Str, offset: Point) -> List<List<Point>> {
  strokes.split('|').filter(stroke => not stroke.is_empty()).map(stroke => {
    stroke.words().map(pair => offset + point(digit(pair[0]), digit(pair[1])))
  })
}

fn digit(byte: u8) -> F64 { F64(byte.to_digit(16) else panic("the alphabet is in hex")) }

fn capitals(text: Str) -> Text { unicode.nfd(unicode.upper(text)) }

fn is_mark(letter: Char) -> Bool { letter is '\u{300}'..='\u{36f}' }

pub fn can_spell(text: Str) -> Bool {
  capitals(text).char_list().all(letter => is_mark(letter) or letter_strokes(letter) is not none)
}

fn accent_at(mark: Char, middle: F64) -> List<List<Point>> {
  y = if mark >= '\u{326}' { cap_height + 2 } else { -4.2 }
  points_of(accent_strokes(mark) else "", point(middle - 2, y))
}

// A line of text as pen strokes, which start at x = 0.
pub data Line { strokes: List<List<Point>>, width: F64 }

const letter_gap = 4.2

// An accent that the alphabet lacks is left off its letter.
pub fn spell(text: Str) -> Line {
  require can_spell(text)

  var strokes = List<List<Point>>(), start = 0.0, end = -letter_gap
  for letter in capitals(text).chars {
    if is_mark(letter) {
      strokes.append(accent_at(letter, (start + end) / 2))
      continue
    }

    start = end + letter_gap
    end = if letter == ' ' { start + 2 } else { start }
    for stroke in points_of(
      letter_strokes(letter) else panic("it can be spelled"),
      point(start, 0),
    ) {
      for at in stroke { end = max(end, at.x) }
      strokes.push(stroke)
    }
  }

  Line { strokes, width: max(end, 0) }
}

// Texts that would be lettered alike have the same look. It goes by the strokes, since some letters
// share theirs. Nobody could tell three dots from an ellipsis, or count the spaces in a gap.
pub fn look_of(text: Str) -> Text {
  var drawn = "", look = ""
  for letter in capitals(text).replace("…", "...").chars {
    if not is_mark(letter) or accent_strokes(letter) is not none { drawn.push_char(letter) }
  }

  for letter in unicode.graphemes(drawn.words().list().join(" ")) {
    var spots = List<(F64, F64)>()
    for part in letter.chars {
      if is_mark(part) {
        spots.append(spots_of(part))
      } else {
        look += letter_strokes(part) else panic("it can be spelled")
      }
    }

    // A letter's accents are all drawn in one place, so one can hide another.
    spots.sort_by(spot => spot)
    spots.dedup()
    for (x, y) in spots { look += "({x},{y})" }
    look.push(';')
  }

  look
}

// The ends and the middle of each straight piece of an accent.
fn spots_of(mark: Char) -> List<(F64, F64)> {
  var spots = List<Point>()
  for stroke in accent_at(mark, 0) {
    spots.extend(stroke)
    for i in 1..stroke.size { spots.push(stroke[i - 1].mix(stroke[i], 0.5)) }
  }

  spots.map(spot => (spot.x, spot.y))
}

expect can_spell("Zoë O’Neil-Łukasz, Straße 9") and not can_spell("李雷")
expect spell("HI").width == 8 + letter_gap and spell("").width == 0
expect spell("é").strokes.size == spell("E").strokes.size + 1
