// A line across the whole poster with one height at each x, such as a ridge or the curtain's hem.
// Rows of tiles that echo such a line make the background flow around the things in front of it.
import ./layout
import ./shape { Point, point }

const step = 4.0
const last_sample = 578  // (layout.right - layout.left) / step

pub type Contour { heights: List<F64> }

fn x_of(sample: Int) -> F64 { layout.left + step * F64(sample) }

pub fn Contour.of(height_at: fn(F64) -> F64) -> Contour {
  Contour { heights: List.filled_by(last_sample + 1, sample => height_at(x_of(sample))) }
}

// The path has to run from left to right.
pub fn Contour.through(path: [Point]) -> Contour {
  Contour.of(x => {
    after = 1 + path[1..path.size - 1].partition_point(at => at.x < x)
    (from, to) = (path[after - 1], path[after])
    from.mix(to, (x - from.x) / (to.x - from.x)).y
  })
}

// Beyond the frame, this is the height at the nearer end.
pub fn Contour.at(self, x: F64) -> F64 {
  @heights[((x - layout.left) / step).round().to_int_clamped(0, last_sample)]
}

pub fn Contour.offset(self, distance: F64) -> Contour {
  Contour { heights: @echo(distance).map(at => at.y) }
}

// The path that keeps this far below the contour, or above it if the distance is negative.
pub fn Contour.echo(self, distance: F64) -> List<Point> {
  side = if distance < 0 { -1.0 } else { 1.0 }
  reach = (distance.abs() / step).to_int_clamped(0, last_sample)
  List.filled_by(last_sample + 1, sample => {
    var furthest = -F64.infinity()
    for other in max(sample - reach, 0)..=min(sample + reach, last_sample) {
      rise = max(distance.powi(2) - (x_of(other) - x_of(sample)).powi(2), 0).sqrt()
      furthest = max(furthest, side * @heights[other] + rise)
    }

    point(x_of(sample), side * furthest)
  })
}

expect x_of(last_sample) == layout.right

test "an echo keeps its distance from a slope, and not just its height" {
  slope = Contour.through([point(0, 0), point(2400, 2400)])
  for at in slope.echo(-50)[50..500] { expect ((at.x - at.y) / (2.0).sqrt() - 50).abs() < 0.5 }
}
