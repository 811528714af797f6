import ./aurora { aurora_of }
import ./examples { Season, Turn, Turns, daily, rivalry_of }

test "a bead goes to whoever scored most in its column" {
  expect top_scorer(daily("ABCB").whistles) == 1 and top_scorer([]) is none
}

test "there's a bead for each of a dozen whistles" {
  rivalry = daily("ABBCAACCBCAC")
  var mason = Mason.new()
  lay_beads(edit mason, aurora_of(rivalry, story.story_of(rivalry)), rivalry)
  expect mason.mosaic.tiles.size == 12
}

test "dates run from left to right, starting with the first" {
  rivalry = daily("ABCABC")
  marks = date_marks(aurora_of(rivalry, story.story_of(rivalry)), rivalry)
  expect marks.map(mark => mark.text).join(", ") == "2 Jan, 3 Jan, 4 Jan, 5 Jan, 6 Jan, 7 Jan"
  for i in 1..marks.size { expect marks[i - 1].tick < marks[i].tick }
}

fn expect_emblems_in_the_sky(rivalry: Rivalry) {
  tale = story.story_of(rivalry)
  var mason = Mason.new()
  lay_emblems(edit mason, aurora_of(rivalry, tale), tale)
  for tile in mason.mosaic.tiles {
    for corner in tile.corners {
      expect 10 * (layout.subtitle_middle + 11) < F64(corner.y) < 10 * (layout.dates_middle - 20)
    }
  }
}

test "the emblems of any rivalry stay in the sky" (turns: Turns, season: Season) {
  expect_emblems_in_the_sky(rivalry_of(turns))
  expect_emblems_in_the_sky(season.rivalry())
}

// The rest of the whistles come all at once, which moves the star toward the curtain's highest
// point.
test "a crown that stands on the star stays clear of the subtitle" {
  scramble = ("ABB" + "AABB".repeat(300) + "BBBAAAAA").bytes.map(letter => Turn {
    rival: letter - 'A',
    points: 1,
    days_later: 1,
  })

  last = Turn { rival: 0, points: 1, days_later: 0 }
  rest = List.filled(each(0, 500, 2000, 5000, 20_000, 200_000), last)
  expect_emblems_in_the_sky(rivalry_of(scramble + rest))
}

test "an emblem over a tall ripple stays clear of the subtitle" {
  expect_emblems_in_the_sky(
    Season { rivals: 3, events: 10, scoring: :singles, pace: :all_at_once }.rivalry()
  )
}
