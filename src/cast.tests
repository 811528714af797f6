import ./examples { daily }
import ./mason { outline_of }

test "a name that can't be spelled in tiles is replaced by a number" {
  rivalry = Rivalry { ..daily("AB"), names: ["Zoë", "李雷", "Bo 🎉", "🎉"] }
  expect tiled_name(rivalry, 0) == "Zoë" and tiled_name(rivalry, 1) == "Rival 2"
  expect tiled_name(rivalry, 2) == "Bo" and tiled_name(rivalry, 3) == "Rival 4"
}

test "however many rivals there are, they stay inside the picture" {
  names = List.filled_by(each(1, 2, 7, 10, 40), i => "Player number {i}")
  rivalry = Rivalry { ..daily("A"), names }
  var mason = Mason.new()
  lay(edit mason, rivalry, palette.colors_of(rivalry.final_scores()), Contour.of(_ => 900))
  expect mason.mosaic.tiles.size > 300 * min(names.size, 10)
  for tile in mason.mosaic.tiles {
    for corner in outline_of(tile).corners {
      expect layout.left < corner.x < layout.right and 900 < corner.y < layout.panel_top
    }
  }
}
