import ./examples { Lookalikes, daily, rivalry_among }
import ./mason { outline_of }
import ./viewer { Box, are_alike, ink_in, pieces_of }

test "a name that can't be spelled in tiles is replaced by a number" {
  rivalry = Rivalry { ..daily("AB"), names: ["Zoë", "李雷", "Bo 🎉", "🎉"] }
  expect tiled_name(rivalry, 0) == "Zoë" and tiled_name(rivalry, 1) == "Rival 2"
  expect tiled_name(rivalry, 2) == "Bo" and tiled_name(rivalry, 3) == "Rival 4"
}

test "however many rivals there are, they stay inside the picture" {
  names = List.filled_by(each(1, 2, 7, 10, 40), i => "Player number {i}")
  rivalry = Rivalry { ..daily("A"), names }
  var mason = Mason.new()
  lay(edit mason, rivalry, palette.colors_of(rivalry.final_scores()), Contour.of(_ => 900))
  expect mason.mosaic.tiles.size > 300 * min(names.size, 10)
  for tile in mason.mosaic.tiles {
    for corner in outline_of(tile).corners {
      expect layout.left < corner.x < layout.right and 900 < corner.y < layout.panel_top
    }
  }
}

test "no two rivals on the lake are lettered alike" (lookalikes: Lookalikes, is_full: Bool) {
  set_time_limit(120s)
  var rivalry = rivalry_among(lookalikes)
  while is_full and rivalry.names.size < 10 { rivalry.names.push("P{rivalry.names.size}") }
  colors = palette.colors_of(rivalry.final_scores())
  var mason = Mason.new()
  lay(edit mason, rivalry, colors, Contour.of(_ => 900))

  pieces = pieces_of(mason)
  row = Box { left: layout.left, top: 1552, right: layout.right, bottom: 1610 }
  inks = palette.featured(rivalry.final_scores())
    .map(rival => ink_in(pieces, row, colors[rival].lit(1.2)))
  for i, ink in inks {
    expect not ink.is_empty() and not inks[..i].any(other => are_alike(ink, other))
  }
}
