// The frozen lake, its wooded shore and the mountains behind it.
import ./aurora { Aurora }
import ./color { Color, rgb }
import ./contour { Contour }
import ./layout { horizon }
import ./mason { Mason }
import ./shape { Point, Shape, direction, point }

const snow = rgb(0xcfe2f4)
const spruce = rgb(0x0b2a30)
const woods_top = horizon - 50

pub fn lay(edit mason: Mason, aurora: Aurora) {
  lay_shore(edit mason)
  lay_mountains(edit mason, aurora)
  lay_cracks(edit mason)
  lay_ice(edit mason, aurora)
}

// The height of the skyline: peaks of several sizes, added up.
pub fn ridge(x: F64) -> F64 {
  woods_top - 22 - 78 * peaks(x / 530 + 0.2) - 38 * peaks(x / 197 + 0.6) - 10 * peaks(x / 71)
}

fn peaks(along: F64) -> F64 { (2 * (along - along.floor()) - 1).abs() }

fn shoreline(x: F64) -> F64 { horizon + 5 + 4 * (x / 130).sin() + 2 * (x / 47).sin() }

fn lay_shore(edit mason: Mason) {
  shore = Contour.of(x => shoreline(x))
  mason.course(shore.echo(-4), 9, 18, _ => snow)
  mason.course(shore.echo(4), 7, 22, _ => snow.lit(0.7))
  mason.pave(Shape.box(layout.left, woods_top, layout.right, horizon + 4), 11, _ => spruce)

  // The trees are tallest at the sides, where they frame the view.
  var x = layout.left + 30
  while x < layout.right - 25 {
    outward = ((x - layout.width / 2).abs() / (layout.width / 2)).powi(6)
    height = mason.between(0.55, 1) * (56 + 105 * outward)
    lay_tree(edit mason, point(x, woods_top + 4), height)
    x += 0.3 * height + mason.between(0, 1).powi(4) * 110
  }
}

fn lay_tree(edit mason: Mason, foot: Point, height: F64) {
  picture = Shape.box(layout.left, 0, layout.right, horizon)
  tiers = if height > 70 { 5 } else { 3 }
  for tier in 0..tiers {
    part = F64(tier + 1) / F64(tiers)
    base = foot - point(0, height * (1 - part))
    spread = point(height * (0.07 + 0.19 * part), 0)
    tip = foot - point(0, height * min(1 - part + 2 / F64(tiers), 1))
    bough = Shape.of([tip, base + spread, base - spread]).within(picture)
    mason.pave(bough, 10, at => spruce.lit(if at.x < foot.x { 1.06 } else { 0.9 }))
  }
}

// The slopes that rise to the right are lit, and the snow on them takes a tint from the sky.
fn lay_mountains(edit mason: Mason, aurora: Aurora) {
  skyline = Contour.of(x => ridge(x))
  for row in 0..14 {
    depth = (F64(row) + 0.5) * 11
    mason.course(skyline.echo(depth), 11, 14, at => {
      if at.y > woods_top + 6 { return none }
      is_lit = ridge(at.x + 14 - 0.4 * depth) < ridge(at.x - 14 - 0.4 * depth)
      white = snow.mix(aurora.color_at(at.x, 0), 0.16).lit(if is_lit { 0.95 } else { 0.62 })
      white.mix(rgb(0x2c4a86), (depth - 6) / 85 + (at.y - woods_top + 90) / 260)
    })
  }
}

fn lay_cracks(edit mason: Mason) {
  for crack in 0..9 {
    var at = point(170 + 255 * F64(crack), horizon + mason.between(60, 250))
    var heading = mason.between(-0.5, 0.5)
    for piece in 0..5 {
      next = at + direction(heading).times(point(1, 0.5)).scale(mason.between(22, 34))
      mason.course([at, next], 4.4 - 0.4 * F64(piece), 15, _ => snow.lit(0.72))
      at = next
      heading = -heading + mason.between(-0.7, 0.7)
    }
  }
}

// The rows of ice grow broader toward the viewer.
fn lay_ice(edit mason: Mason, aurora: Aurora) {
  var distance = 7.0
  while horizon + distance < layout.panel_top + 10 {
    size = 7 + distance / 55
    sway = mason.between(-16, 16)
    streak = mason.between(0.55, 1.15)
    row = Contour.of(x => shoreline(x) + distance + size / 2).echo(0)
    mason.course(row, size, size * mason.between(1.7, 2.4), at => {
      if at.y < layout.panel_top { ice_at(aurora, at + point(sway, 0), streak) } else { none }
    })

    distance += size
  }

  lake = Shape.box(layout.left, horizon, layout.right, layout.panel_top)
  mason.patch(lake, at => ice_at(aurora, at, 0.8))
}

// The far ice mirrors the curtain, hem first. The near ice is dark, so that names stand out on it.
fn ice_at(aurora: Aurora, at: Point, streak: F64) -> Color {
  nearness = (at.y - horizon) / (layout.panel_top - horizon)
  ice = rgb(0x3f6c9c).mix(rgb(0x111f48), 1.25 * nearness)
  shine = min(9 * nearness, 1) * max(1 - (nearness / 0.78).powi(3), 0)
  ice.mix(aurora.color_at(at.x, nearness / 0.72), 0.4 * streak * shine)
}
