// Puts the poster together. What's laid first stays whole, and the rest is cut to fit around it.
import ./aurora { aurora_of }
import ./captions
import ./cast
import ./frame
import ./land
import ./layout
import ./marks
import ./mason { Mason, units }
import ./mosaic { Mosaic }
import ./naming { Name, names_of }
import ./plaque
import ./rivalry { Rivalry }
import ./sky
import ./story { story_of }
import ./svg

const width = units(layout.width)
const height = units(layout.height)

// Every poster begins with this, and another program's SVG is very unlikely to. If it changes, -o
// no longer replaces the posters that were saved before.
pub const opening = svg.opening_tag(width, height)

pub fn draw(rivalry: Rivalry, title: Str) -> Text {
  names = names_of(rivalry)
  svg.svg_of(mosaic_of(rivalry, names, title), width, height, title, description(rivalry, names))
}

fn mosaic_of(rivalry: Rivalry, names: [Name], title: Str) -> Mosaic {
  story = story_of(rivalry)
  aurora = aurora_of(rivalry, story)
  var mason = Mason.new()
  aurora.lay(edit mason)
  frame.lay(edit mason)

  plaque.lay_heading(edit mason, title, captions.subtitle(rivalry))
  plaque.lay_captions(edit mason, captions.captions_of(rivalry, names, story), aurora.colors)
  marks.lay_dates(edit mason, aurora, rivalry)
  marks.lay_fold_counts(edit mason, aurora)
  marks.lay_emblems(edit mason, aurora, story)
  marks.lay_beads(edit mason, aurora, rivalry)

  cast.lay(edit mason, rivalry, names, aurora.colors, aurora.hem())
  land.lay(edit mason, aurora)
  sky.lay(edit mason, aurora)
  mason.mosaic
}

// For those who can't see the picture.
fn description(rivalry: Rivalry, names: [Name]) -> Text {
  scores = rivalry.final_scores()
  results = List.filled_by(scores.size, rival => "{rivalry.names[rival]} {scores[rival]}")
  told = captions.captions_of(rivalry, names, story_of(rivalry)).map(caption => caption.in_words())

  "A mosaic of northern lights. Final score: {results.join(", ")}. {told.join(" ")}"
}
