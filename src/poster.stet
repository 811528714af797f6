// Puts the poster together. What's laid first stays whole, and the rest is cut to fit around it.
import ./aurora { Aurora }
import ./captions
import ./cast
import ./contour { Contour }
import ./curtain
import ./drape
import ./frame
import ./land
import ./layout
import ./mason { Mason, units }
import ./mosaic { Mosaic }
import ./palette
import ./plaque
import ./rivalry { Rivalry }
import ./sky
import ./story
import ./svg

pub fn draw(rivalry: Rivalry, title: Str) -> Text {
  (width, height) = (units(layout.width), units(layout.height))
  svg.svg_of(mosaic_of(rivalry, title), width, height, title, description(rivalry))
}

fn mosaic_of(rivalry: Rivalry, title: Str) -> Mosaic {
  tale = story.story_of(rivalry)
  columns = curtain.weave(rivalry, tale.changes)
  colors = palette.colors_of(rivalry.final_scores())
  aurora = Aurora { drape: drape.hang(columns, rivalry.whistles), columns, colors }

  var mason = Mason.new()
  aurora.lay(edit mason)
  frame.lay(edit mason)
  plaque.lay_heading(edit mason, title, captions.subtitle(rivalry))
  plaque.lay_captions(edit mason, captions.captions_of(rivalry, tale), aurora.colors)
  cast.lay(edit mason, rivalry, aurora.colors, Contour.through(aurora.drape.line(0)))
  land.lay(edit mason, aurora)
  sky.lay(edit mason, aurora)
  mason.mosaic
}

// For those who can't see the picture.
fn description(rivalry: Rivalry) -> Text {
  scores = rivalry.final_scores()
  results = List.filled_by(scores.size, rival => "{rivalry.names[rival]} {scores[rival]}")
  told = captions.captions_of(rivalry, story.story_of(rivalry))
    .map(caption => { "{caption.heading}: {caption.headline}. {caption.detail}." })

  "A mosaic of northern lights. Final score: {results.join(", ")}. {told.join(" ")}"
}
