// The rivals on the lake, each with their name, their score and a whistle that climbs to the sky.
import math { pi }
import ./color { Color, ivory, rgb }
import ./contour { Contour }
import ./emblem { Emblem }
import ./figures
import ./layout
import ./lettering { Style, fits, write }
import ./mason { Mason }
import ./naming { Name, told_apart }
import ./palette
import ./rivalry { Rivalry }
import ./shape { Point, point, respaced, row_along }
import ./whistler { Pose, Whistler }

const feet_y = 1548.0
const skins = [rgb(0xf4cba6), rgb(0xc98e62), rgb(0xe8b48a), rgb(0xa8704a)]

pub fn lay(edit mason: Mason, rivalry: Rivalry, names: [Name], colors: [Color], hem: Contour) {
  scores = rivalry.final_scores()
  rivals = palette.featured(scores)
  room = min((layout.right - layout.left - 60) / F64(rivals.size), 540)
  max_width = room - 34
  labels = told_apart(rivals.map(rival => names[rival]), max_width)
  for place, rival in rivals {
    x = layout.width / 2 + room * (F64(place) - F64(rivals.size - 1) / 2)
    is_winner = scores[rival] == scores.max()
    whistler = Whistler {
      feet: point(x, feet_y),
      scale: min(room / 290, 1),
      facing: if x > layout.width / 2 { -1 } else { 1 },
      color: colors[rival],
      skin: skins[place % skins.size],
      pose: if is_winner {
        :cheering
      } else if place % 2 == 0 {
        Pose.hand_on_hip
      } else {
        :pointing
      },
    }

    style = Style { height: 30, max_width, color: colors[rival].lit(1.2) }
    write(edit mason, labels[place].text, point(x, feet_y + 36), style, labels[place].number())
    write(edit mason, score_text(scores[rival], style.max_width), point(x, feet_y + 80), Style {
      ..style,
      height: 26,
      color: ivory,
    })

    if scores[rival] > 0 { lay_whistle(edit mason, whistler, hem) }
    if is_winner { whistler.lay_crown(edit mason) }
    whistler.lay(edit mason)
  }
}

fn score_text(score: Int, max_width: F64) -> Text {
  exact = score.with_commas()
  if fits(exact, max_width) { exact } else { figures.rounded(score) }
}

// A wavering line from the lips to the hem. It passes behind the far shore, where the dates are.
fn lay_whistle(edit mason: Mason, whistler: Whistler, hem: Contour) {
  start = whistler.breath()
  reach = 125 * whistler.scale * whistler.facing
  rise = start.y - hem.at(start.x + reach) - 26
  path = List.filled_by(81, i => {
    along = F64(i) / 80
    waver = 24 * whistler.scale * along.sqrt() * (rise / 62 * pi * along * along).sin()
    start
      + point(reach * (1 - (1 - along).powi(4)) + waver * whistler.facing, -rise * along.pow(1.35))
  })

  color = whistler.color.lit(1.3)
  for place in row_along(respaced(path, 11), 7.5) {
    if (place.center().y - layout.dates_middle).abs() > 19 { mason.fit(place, color) }
  }

  Emblem.note.lay(
    edit mason,
    start + point(0.95 * reach, 22 * whistler.scale),
    44 * whistler.scale,
    color,
  )
  Emblem.note.lay(
    edit mason,
    start + point(1.27 * reach, -18 * whistler.scale),
    34 * whistler.scale,
    color,
  )
}
