// The border: a row of teeth between two pale lines.
import ./color { ivory, rgb }
import ./layout
import ./mason { Mason }
import ./shape { Point, Shape, point, respaced }

const line_width = 7.0
const teeth_height = 22.0

pub fn lay(edit mason: Mason) {
  inner = line_width / 2
  for outset in [inner, inner + teeth_height + line_width] {
    for (from, to) in sides(outset) {
      overhang = (to - from).normalize_or_zero().scale(inner)
      mason.course([from - overhang, to - overhang], line_width, 17, _ => ivory.lit(0.8))
    }
  }

  for (from, to) in sides(line_width) { lay_teeth(edit mason, from, to) }
  for (corner, _) in sides(line_width + teeth_height / 2) {
    mason.fit(Shape.regular(corner, teeth_height / 2, 4), ivory)
  }

  divider = [point(layout.left, layout.panel_top), point(layout.right, layout.panel_top)]
  mason.course(divider, line_width, 17, _ => ivory.lit(0.8))
}

// The four sides of a rectangle that's this far outside the picture, going clockwise.
fn sides(outset: F64) -> List<(Point, Point)> {
  near = layout.margin - outset
  corners = Shape.box(near, near, layout.width - near, layout.height - near).corners
  List.filled_by(4, i => (corners[i], corners[(i + 1) % 4]))
}

fn lay_teeth(edit mason: Mason, from: Point, to: Point) {
  outward = -(to - from).normalize_or_zero().perpendicular().scale(teeth_height)
  feet = respaced([from, to], 30)
  tips = [from + outward]
    + List.filled_by(feet.size - 1, i => feet[i].mix(feet[i + 1], 0.5) + outward)
    + [to + outward]
  for i, foot in feet {
    mason.fit(Shape.of([tips[i], tips[i + 1], foot]), rgb(0x16245c))
    if i > 0 {
      mason.fit(Shape.of([feet[i - 1], tips[i], foot]), rgb(0x5c94c4))
    }
  }
}
