// Puts the poster together. What's laid first stays whole, and the rest is cut to fit around it.
import ./aurora { aurora_of }
import ./captions { Caption }
import ./cast
import ./frame
import ./land
import ./layout
import ./marks
import ./mason { Mason, units }
import ./mosaic { Mosaic }
import ./naming { names_of }
import ./plaque
import ./rivalry { Rivalry }
import ./sky
import ./story { story_of }
import ./svg

const width = units(layout.width)
const height = units(layout.height)

// Every poster begins with this, and another program's SVG is very unlikely to. If it changes, -o
// no longer replaces the posters that were saved before.
pub const opening = svg.opening_tag(width, height)

pub fn draw(rivalry: Rivalry, title: Str) -> Text {
  poster = poster_of(rivalry, title)
  svg.svg_of(poster.mosaic, width, height, title, poster.description)
}

data Poster { mosaic: Mosaic, description: Text }

fn poster_of(rivalry: Rivalry, title: Str) -> Poster {
  (names, story) = (names_of(rivalry), story_of(rivalry))
  told = captions.captions_of(rivalry, names, story)
  aurora = aurora_of(rivalry, story)
  var mason = Mason.new()
  aurora.lay(edit mason)
  frame.lay(edit mason)

  plaque.lay_heading(edit mason, title, captions.subtitle(rivalry))
  plaque.lay_captions(edit mason, told, aurora.colors)
  marks.lay_dates(edit mason, aurora, rivalry)
  marks.lay_fold_counts(edit mason, aurora)
  marks.lay_emblems(edit mason, aurora, story)
  marks.lay_beads(edit mason, aurora, rivalry)

  cast.lay(edit mason, rivalry, names, aurora.colors, aurora.hem())
  land.lay(edit mason, aurora)
  sky.lay(edit mason, aurora)
  Poster { mosaic: mason.mosaic, description: description_of(rivalry, told) }
}

// For those who can't see the picture.
fn description_of(rivalry: Rivalry, told: [Caption]) -> Text {
  scores = rivalry.final_scores()
  results = List.filled_by(scores.size, rival => "{rivalry.names[rival]} {scores[rival]}")
  sentences = told.map(caption => caption.in_words())

  "A mosaic of northern lights. Final score: {results.join(", ")}. {sentences.join(" ")}"
}
