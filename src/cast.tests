import ./examples { Lookalikes, daily, rivalry_among }
import ./mason { outline_of }
import ./viewer { Box, are_alike, ink_in, pieces_of }

test "however many rivals there are, they stay inside the picture" {
  names = List.filled_by(each(1, 2, 7, 10, 40), i => "Player number {i}")
  rivalry = Rivalry { ..daily("A"), names }
  var mason = Mason.new()
  lay(
    edit mason,
    rivalry,
    naming.names_of(rivalry),
    palette.colors_of(rivalry.final_scores()),
    Contour.of(_ => 900),
  )
  expect mason.mosaic.tiles.size > 300 * min(names.size, 10)
  for tile in mason.mosaic.tiles {
    for corner in outline_of(tile).corners {
      expect layout.left < corner.x < layout.right and 900 < corner.y < layout.panel_top
    }
  }
}

test "no two rivals on the lake are lettered alike" (lookalikes: Lookalikes, is_full: Bool) {
  set_time_limit(120s)
  var rivalry = rivalry_among(lookalikes)
  while is_full and rivalry.names.size < 10 { rivalry.names.push("P{rivalry.names.size}") }
  colors = palette.colors_of(rivalry.final_scores())
  var mason = Mason.new()
  lay(edit mason, rivalry, naming.names_of(rivalry), colors, Contour.of(_ => 900))

  pieces = pieces_of(mason)
  row = Box { left: layout.left, top: 1552, right: layout.right, bottom: 1610 }
  inks = palette.featured(rivalry.final_scores())
    .map(rival => ink_in(pieces, row, colors[rival].lit(1.2)))
  for i, ink in inks {
    expect not ink.is_empty() and not inks[..i].any(other => are_alike(ink, other))
  }
}
