import ./examples { Season, Turn, Turns, daily, rivalry_of }
import ./rivalry { Rivalry }
import ./story

fn columns_of(rivalry: Rivalry) -> List<Size> {
  heard = heard_by_column(rivalry.rounds, story.story_of(rivalry).changes)
  List.filled_by(rivalry.rounds.size, i => column_of(heard, i))
}

fn seam_columns(rivalry: Rivalry) -> List<Size> {
  columns = columns_of(rivalry)
  var seams = List<Size>()
  for i, changed in story.story_of(rivalry).changes {
    if changed { seams.push(columns[i]) }
  }

  seams
}

fn least_gap(columns: [Size]) -> Int {
  List.filled_by(columns.size - 1, i => columns[i + 1] - columns[i]).min() else panic("too few")
}

test "a single whistle fills the poster" {
  expect heard_by_column(daily("A").rounds, [false]) == List.filled(column_count, 1)
}

test "a long wait takes more room than a short one" {
  turns = [0, 1, 40, 1].map(days_later => Turn { rival: 0, points: 1, days_later })
  expect columns_of(rivalry_of(turns)) == [0, 22, 145, 166]
}

test "each of a dozen whistles has columns of its own, however they're bunched" (
  turns: [Turn; 12],
) {
  expect least_gap(columns_of(rivalry_of(turns))) >= 3
}

test "three dozen changes of leader each get a seam, even in a scramble at the start" {
  seams = seam_columns(daily("AB" + "BAAB".repeat(18) + "A".repeat(3000)))
  expect seams.size == most_single_seams and least_gap(seams) >= 3
}

test "a thousand changes of leader share seams that stay well apart" {
  var seams = seam_columns(daily("AB" + "BAAB".repeat(500)))
  expect seams.size == 1000
  seams.dedup()
  expect seams.size > 10 and least_gap(seams) >= shared_seam_spacing
}

test "the first whistle opens alone, and the final score has room" (turns: Turns) {
  columns = columns_of(rivalry_of(turns))
  for column in columns[1..] {
    expect opening_columns <= column <= column_count - closing_columns
  }
}

test "seams are only shared when there are more than three dozen changes" (season: Season) {
  var seams = seam_columns(season.rivalry())
  is_crowded = seams.size > 36
  if is_crowded { seams.dedup() }
  expect seams.size < 2 or least_gap(seams) >= (if is_crowded { 8 } else { 3 })
}
