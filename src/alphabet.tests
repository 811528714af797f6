import ./shape { respaced }

fn are_alike(a: Str, b: Str) -> Bool { look_of(a) == look_of(b) }

test are_alike {
  "Thị", "Thi"           => true
  "Straße", "STRASSE"    => true
  "Đo–Li", "Ðo-Li"       => true
  "Åse", "Ȧse"           => true
  "Nguyễn", "Nguyẽn"     => true
  "Ann…", "Ann..."       => true
  "Ann  Lee ", "Ann Lee" => true
  "AnnLee", "Ann Lee"    => false
  "Thí", "Thi"           => false
  "Éa", "Eá"             => false
  "Nguyễn", "Nguyên"     => false
  "B0", "Bo"             => false
}

fn ink_of(text: Str) -> List<Point> {
  spell(text).strokes.flat_map(stroke => respaced(stroke, 0.25))
}

// Whether each spot of either ink is this near to some spot of the other.
fn are_within(a: [Point], b: [Point], reach: F64) -> Bool {
  a.all(at => b.any(other => (at - other).length() <= reach))
    and b.all(at => a.any(other => (at - other).length() <= reach))
}

// Texts with the same ink have to share a look, and those that share one can't differ by more than
// half the width of the pen.
fn expect_true_looks(texts: [Text]) {
  (inks, looks) = (texts.map(text => ink_of(text)), texts.map(text => look_of(text)))
  for i, ink in inks {
    for j in 0..i {
      if looks[i] == looks[j] {
        expect are_within(ink, inks[j], 1.05)
      } else {
        expect not are_within(ink, inks[j], 0.2)
      }
    }
  }
}

fn chars_in(first: u32, last: u32) -> List<Text> {
  List.filled_by(last - first + 1, i => "{Char.of(first + u32(i)) else panic("it's a character")}")
}

test "two letters have one look just when they're drawn the same" {
  set_time_limit(120s)
  expect_true_looks((chars_in(0x21, 0x24f) + chars_in(0x2010, 0x2026)).filter(it => can_spell(it)))
}

test "two pairs of accents have one look just when they're drawn the same" {
  set_time_limit(120s)
  marks = chars_in(0x300, 0x30c) + chars_in(0x326, 0x328)
  expect_true_looks(marks.flat_map(first => marks.map(second => "I{first}{second}")))
}
