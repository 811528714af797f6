import ./examples { Turns, daily, rivalry_of }
import ./story

fn curtain_of(rivalry: Rivalry) -> List<Column> { weave(rivalry, story.story_of(rivalry).changes) }

fn first_column_with(columns: [Column], heard: Size) -> Size {
  columns.find_where(column => column.heard == heard) else panic("each whistle has a column")
}

fn chips_of(column: Column, owner: Rival, victim: Rival) -> Int {
  column.stones.count(stone => stone.owner == owner and stone.chip?.victim == victim)
}

test "a comeback has a chip of every rival that it ate" {
  columns = curtain_of(daily("ABC"))
  column = columns[first_column_with(columns, 3)]
  expect column.counts == [16, 16, 16, 0]
  expect chips_of(column, 2, 0) == 8 and chips_of(column, 2, 1) == 8
  expect column.stones.count(stone => stone.chip is not none) == 16
}

test "chips wear off" {
  columns = curtain_of(daily("ABC"))
  stolen_at = first_column_with(columns, 2)
  expect chips_of(columns[stolen_at + chip_life - 1], 1, 0) == 24
  expect chips_of(columns[stolen_at + chip_life], 1, 0) == 0
}

test "a chip lasts for 12 columns, unless its tile is stolen again" (turns: Turns) {
  columns = curtain_of(rivalry_of(turns))
  for i in 1..columns.size {
    for rival in 0..4 {
      due = columns[i - 1].stones.count(
        stone => stone.owner == rival and stone.chip is some(chip) and chip.age < 11
      )
      kept = columns[i].stones.count(
        stone => stone.owner == rival and stone.chip is some(chip) and chip.age > 0
      )
      lost = max(columns[i - 1].counts[rival] - columns[i].counts[rival], 0)
      expect due - lost <= kept <= due
    }
  }
}

test "a change of leader turns the bands upside down" {
  columns = curtain_of(daily("ABB"))
  fold = first_column_with(columns, 3)
  expect columns[fold].folds == 1
  expect columns[fold - 1].stone_in(0).owner == 0 and columns[fold].stone_in(0).owner == 1
}

test "new chips match what each rival gained and lost" (turns: Turns) {
  columns = curtain_of(rivalry_of(turns))
  expect columns[0].stones.all(stone => stone.chip is none)
  for i in 1..columns.size {
    expect columns[i].stones.map(stone => stone.owner).is_sorted()
    stolen = columns[i].stones.filter(stone => stone.chip?.age == 0)
    for rival in 0..4 {
      gain = columns[i].counts[rival] - columns[i - 1].counts[rival]
      expect stolen.count(stone => stone.owner == rival) == max(gain, 0)
      expect stolen.count(stone => stone.chip?.victim == rival) == max(-gain, 0)
    }
  }
}

// Replays the log by its own rule for the lead, and compares the folds so far at each column.
fn expect_true_folds(rivalry: Rivalry) {
  var scores = [0; 4], leader = rivalry.whistles[0].rival, heard = 0, passes = 0, folds = 0
  for column in curtain_of(rivalry) {
    for whistle in rivalry.whistles[heard..column.heard] {
      scores[whistle.rival] += whistle.points
      if scores[whistle.rival] > scores[leader] {
        leader = whistle.rival
        passes += 1
      }
    }

    heard = column.heard
    folds += column.folds
    expect folds == passes and column.is_flipped == (passes % 2 == 1)
  }
}

test "the curtain folds once for each change of leader" (turns: Turns) {
  expect_true_folds(rivalry_of(turns))
}

test "no fold is lost when seams are shared" {
  expect_true_folds(daily("ABB" + "AABB".repeat(333)))
}
