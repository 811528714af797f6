import ./aurora { aurora_of }
import ./examples { Turns, daily, rivalry_of }

test "a bead goes to whoever scored most in its column" {
  expect top_scorer(daily("ABCB").whistles) == 1 and top_scorer([]) is none
}

test "there's a bead for each of a dozen whistles" {
  rivalry = daily("ABBCAACCBCAC")
  var mason = Mason.new()
  lay_beads(edit mason, aurora_of(rivalry, story.story_of(rivalry)), rivalry.whistles)
  expect mason.mosaic.tiles.size == 12
}

expect [2, 9999, 12_345, 2_500_000].map(count => brief(count)).join(" ") == "2 9999 12K 2M"

test "dates run from left to right, starting with the first" {
  rivalry = daily("ABCABC")
  marks = date_marks(aurora_of(rivalry, story.story_of(rivalry)), rivalry)
  expect marks.map(mark => mark.text).join(", ") == "2 Jan, 3 Jan, 4 Jan, 5 Jan, 6 Jan, 7 Jan"
  for i in 1..marks.size { expect marks[i - 1].tick < marks[i].tick }
}

test "the emblems of any rivalry stay in the sky" (turns: Turns) {
  rivalry = rivalry_of(turns)
  tale = story.story_of(rivalry)
  var mason = Mason.new()
  lay_emblems(edit mason, aurora_of(rivalry, tale), tale)
  for tile in mason.mosaic.tiles {
    for corner in tile.corners {
      expect 10 * (layout.subtitle_middle + 11) < F64(corner.y) < 10 * (layout.dates_middle - 20)
    }
  }
}
