// The night around the curtain: stars, and rows of tiles that echo its edges and catch its light.
import ./aurora { Aurora }
import ./color { Color, ivory, rgb }
import ./contour { Contour }
import ./land
import ./layout
import ./mason { Mason }
import ./shape { Point, Shape, direction, point }

const tile_size = 13.0

pub fn lay(edit mason: Mason, aurora: Aurora) {
  (top, hem) = (aurora.top(), aurora.hem())
  lay_stars(edit mason, top, hem)
  for row in 0..40 {
    distance = (F64(row) + 0.5) * tile_size
    mason.course(top.echo(-distance), tile_size, tile_size, at => {
      if at.y > layout.margin - 5 { above(aurora, at, top.at(at.x) - at.y) } else { none }
    })

    mason.course(hem.echo(distance), tile_size, 1.25 * tile_size, at => {
      if at.y < land.ridge(at.x) + 6 { below(aurora, at, distance) } else { none }
    })
  }

  mason.patch(
    Shape.box(layout.left, layout.margin, layout.right, layout.horizon),
    at => night_at(at.y),
  )
}

fn night_at(y: F64) -> Color {
  rgb(0x101540).mix(rgb(0x142c62), y / 800).mix(rgb(0x1c5c84), (y - 860) / 330)
}

// Faint rays stand up from the curtain. They're kept well below its own brightness, so that they
// can't be taken for part of a band.
fn above(aurora: Aurora, at: Point, rise: F64) -> Color {
  foot = at.x - 0.12 * rise
  ray = 0.5 + 0.3 * (foot / 9.1).sin() * (foot / 41).cos() + 0.2 * (foot / 23.7).sin()
  glow = (0.2 + 0.3 * ray) * (-rise / (25 + 150 * ray * ray)).exp()
  night_at(at.y).mix(aurora.color_at(foot, 1), glow)
}

fn below(aurora: Aurora, at: Point, drop: F64) -> Color {
  night_at(at.y).mix(aurora.color_at(at.x, 0), 0.16 * (-drop / 45).exp())
}

// Stars keep clear of the words at the top, where they'd look like punctuation.
fn lay_stars(edit mason: Mason, top: Contour, hem: Contour) {
  for i in 0..420 {
    at = point(
      mason.between(layout.left + 20, layout.right - 20),
      mason.between(layout.margin + 20, layout.horizon),
    )
    is_above = at.y < top.at(at.x) - 115
      and (at.y > layout.heading_bottom or (at.x - layout.width / 2).abs() > 1060)
    is_below = hem.at(at.x) + 100 < at.y < land.ridge(at.x) - 20
    if not is_above and not is_below { continue }

    mason.fit(Shape.regular(at, mason.between(3, 5.5), 4), ivory)
    if i % 6 != 0 { continue }
    for angle in [0.0, 1.571, 3.142, 4.712] {
      (out, aside) = (direction(angle), direction(angle).perpendicular().scale(3))
      mason.fit(
        Shape.of([at + out.scale(4) + aside, at + out.scale(4) - aside, at + out.scale(19)]),
        ivory,
      )
    }
  }
}
