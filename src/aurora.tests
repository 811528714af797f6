import ./examples { Season, Turns, daily, rivalry_of }
import ./mason { outline_of }
import ./story { story_of }
import ./viewer { is_shade_of }

// Goes through the tiles that were really laid, and checks the place and color of each.
fn expect_true_tiles(rivalry: Rivalry) {
  aurora = aurora_of(rivalry, story_of(rivalry))
  var mason = Mason.new(), laid = 0
  aurora.lay(edit mason)
  for i, strip in aurora.drape.strips {
    expect not strip.is_seam or aurora.columns[strip.column].folds > 0
    for row in 0..row_count {
      stone = aurora.columns[strip.column].stone_in(row)
      var colors: List<Color> = [if strip.is_seam { gold } else { aurora.colors[stone.owner] }]
      if not strip.is_seam and stone.chip is some(chip) { colors.push(aurora.colors[chip.victim]) }
      for color in colors {
        tile = mason.mosaic.tiles[laid]
        expect is_shade_of(tile.color, color)
        expect outline_of(tile).within(aurora.drape.cell(i, row)).area()
          > 0.99 * outline_of(tile).area()
        laid += 1
      }
    }
  }

  expect aurora.drape.strips.count(strip => strip.is_seam)
    == aurora.columns.count(column => column.folds > 0)
}

test "every stone, chip and seam is laid in its own place and color" {
  expect_true_tiles(
    daily(each("A", "ABBCCCDDDDAAAA", "AB" + "BAAB".repeat(18), "AB" + "BAAB".repeat(300)))
  )
}

test "the curtain of any rivalry can be laid" (turns: Turns) {
  expect_true_tiles(rivalry_of(turns))
}

test "the curtain of a crowd can be laid, with points of any size" (season: Season) {
  set_time_limit(120s)
  expect_true_tiles(season.rivalry())
}

test "a whistle's ripple bends every row, and moves right as it climbs" {
  aurora = aurora_of(daily("AAA"), story_of(daily("AAA")))
  start = aurora.columns.find_where(column => column.heard == 2) else panic("it has a column")
  crests = List.filled_by(row_count, row => {
    heights = List.filled_by(20, i => aurora.drape.ripple_at(start - 5 + i, row))
    expect heights.any(height => height > 0.5)
    heights.find_max_by(height => height) else panic("there are 20")
  })

  expect crests.is_sorted() and crests[0] < crests[row_count - 1]
  expect aurora.drape.ripple_at(start - 20, 0) == 0
}

// Without its second whistle, the rivalry has the same bands and no seams either.
test "a ripple moves the tiles themselves, in every row" {
  (rippled, calm) = (daily("AAA"), daily("AA"))
  with_it = aurora_of(rippled, story_of(rippled))
  without = aurora_of(calm, story_of(calm))
  start = with_it.columns.find_where(column => column.heard == 2) else panic("it has a column")
  for row in 0..row_count {
    lifts = List.filled_by(12, i => {
      without.drape.cell(start + i, row).center().y - with_it.drape.cell(start + i, row).center().y
    })

    expect lifts.any(lift => lift > 8) and lifts.any(lift => lift < -2)
  }
}
