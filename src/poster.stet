// Puts the poster together. What's laid first stays whole, and the rest is cut to fit around it.
import ./aurora { Aurora }
import ./cast
import ./color { ivory }
import ./contour { Contour }
import ./curtain
import ./drape
import ./frame
import ./land
import ./layout
import ./lettering
import ./mason { Mason, units }
import ./mosaic { Mosaic }
import ./palette
import ./rivalry { Rivalry }
import ./shape { point }
import ./sky
import ./story
import ./svg

pub fn draw(rivalry: Rivalry, title: Str) -> Text {
  (width, height) = (units(layout.width), units(layout.height))
  svg.svg_of(mosaic_of(rivalry, title), width, height, title, description(rivalry))
}

fn mosaic_of(rivalry: Rivalry, title: Str) -> Mosaic {
  tale = story.story_of(rivalry)
  columns = curtain.weave(rivalry, tale.changes)
  colors = palette.colors_of(rivalry.final_scores())
  aurora = Aurora { drape: drape.hang(columns, rivalry.whistles), columns, colors }

  var mason = Mason.new()
  aurora.lay(edit mason)
  title_style = lettering.Style { height: 76, max_width: 2100, color: ivory }
  lettering.write(edit mason, title, point(layout.width / 2, layout.title_middle), title_style)
  frame.lay(edit mason)
  cast.lay(edit mason, rivalry, aurora.colors, Contour.through(aurora.drape.line(0)))
  land.lay(edit mason, aurora)
  sky.lay(edit mason, aurora)
  mason.mosaic
}

// For those who can't see the picture.
fn description(rivalry: Rivalry) -> Text {
  scores = rivalry.final_scores()
  results = List.filled_by(scores.size, rival => "{rivalry.names[rival]} {scores[rival]}")
  "A mosaic of northern lights. Final score: {results.join(", ")}."
}
