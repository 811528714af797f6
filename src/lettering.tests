import ./color { ivory }
import ./mason { outline_of }

const roomy = Style { height: 24, max_width: 200, color: ivory }

test "long text is made smaller, and then cut short" {
  expect fitted("Ann", roomy) == ("Ann", 24)
  (whole, height) = fitted("Bartholomew", roomy)
  expect whole == "Bartholomew" and least_height < height < 24
  expect fitted("Wolfgang Amadeus Mozart", roomy) == ("Wolfgang Am…", least_height)
}

test "text stays inside its width" (letters: u8) {
  var mason = Mason.new()
  write(edit mason, "WV".repeat(letters), point(300, 100), roomy)
  for tile in mason.mosaic.tiles {
    for corner in outline_of(tile).corners { expect 199 <= corner.x <= 401 }
  }
}

test "no letter has a hole in its strokes, even at the smallest size" {
  for letter in "ABCDEFGHIJKLMNOPQRSTUVWXYZ0123456789.,:!?+×#&ØÆ".chars {
    var mason = Mason.new()
    write(edit mason, "{letter}", point(50, 50), Style { ..roomy, height: least_height })
    outlines = mason.mosaic.tiles.map(tile => outline_of(tile))
    line = spell("{letter}")
    for stroke in line.strokes {
      for at in respaced(stroke, 1) {
        spot = point(50, 50)
          + (at - point(line.width, cap_height).scale(0.5)).scale(least_height / cap_height)
        expect outlines.any(
          outline => outline.sides().all(side => spot.dot(side.normal) < side.reach + 1)
        )
      }
    }
  }
}
