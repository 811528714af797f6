// Puts the poster together. What's laid first stays whole, and the rest is cut to fit around it.
import ./aurora { Aurora }
import ./color { ivory }
import ./curtain
import ./drape
import ./layout
import ./lettering
import ./mason { Mason, units }
import ./palette
import ./rivalry { Rivalry }
import ./shape { point }
import ./story
import ./svg

pub fn draw(rivalry: Rivalry, title: Str) -> Text {
  tale = story.story_of(rivalry)
  columns = curtain.weave(rivalry, tale.changes)
  colors = palette.colors_of(rivalry.final_scores())
  aurora = Aurora { drape: drape.hang(columns, rivalry.whistles), columns, colors }

  var mason = Mason.new()
  aurora.lay(edit mason)
  title_style = lettering.Style { height: 76, max_width: 2100, color: ivory }
  lettering.write(edit mason, title, point(layout.width / 2, layout.title_middle), title_style)
  svg.svg_of(mason.mosaic, units(layout.width), units(layout.height), title, description(rivalry))
}

// For those who can't see the picture.
fn description(rivalry: Rivalry) -> Text {
  scores = rivalry.final_scores()
  results = List.filled_by(scores.size, rival => "{rivalry.names[rival]} {scores[rival]}")
  "A mosaic of northern lights. Final score: {results.join(", ")}."
}
