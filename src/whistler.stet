// One rival in a parka, whistling up at the curtain.
import math { pi, tau }
import ./color { Color, gold, ivory, rgb }
import ./emblem { Emblem }
import ./lettering { lay_stroke }
import ./mason { Mason }
import ./shape { Point, Shape, direction, point }

// What the arm that isn't helping with the whistle does.
pub type Pose = cheering | hand_on_hip | pointing

// `facing` is 1 for right and -1 for left. At a `scale` of 1 a whistler is 300 pixels tall.
pub data Whistler { feet: Point, scale: F64, facing: F64, color: Color, skin: Color, pose: Pose }

const ink = rgb(0x2a1418)
const leather = rgb(0x9a6238)

// The body is drawn facing right, in pixels forward and up from between the feet.
fn Whistler.at(self, forward: F64, up: F64) -> Point {
  @feet + point(forward * @facing, -up).scale(@scale)
}

fn Whistler.path(self, points: [(F64, F64)]) -> List<Point> {
  points.map(((forward, up)) => @at(forward, up))
}

// Where the whistle comes out from behind the hood.
pub fn Whistler.breath(self) -> Point { @at(32, 243) }

// The parts go down from front to back.
pub fn Whistler.lay(self, edit mason: Mason) {
  mason.finely((edit fine) => @lay_face(edit fine))
  @lay_arm(edit mason, [(26, 182), (64, 174), (68, 204)], (63, 219))
  @lay_ring(edit mason, (0, 244), 39, 14, ivory)
  @lay_ring(edit mason, (-2, 245), 49, 9, @color)
  match @pose {
    :cheering => @lay_arm(edit mason, [(-26, 182), (-66, 204), (-80, 250)], (-83, 265))
    :hand_on_hip => @lay_arm(edit mason, [(-26, 184), (-70, 156), (-50, 128)], (-38, 120))
    :pointing => @lay_arm(edit mason, [(-26, 184), (-62, 160), (-94, 176)], (-107, 183))
  }

  @lay_parka(edit mason)
  for (hip, ankle) in [(18.0, 24.0), (-18.0, -26.0)] {
    @lay_row(edit mason, [(ankle - 15, 34), (ankle + 15, 34)], 9, ivory)
    boot = Shape.of(@path([(ankle - 13, 30), (ankle + 12, 30), (ankle + 27, 0), (ankle - 14, 0)]))
    mason.pave(boot, 10 * @scale, _ => leather)
    for side in [-6.0, 6.0] {
      @lay_row(edit mason, [(hip + side, 80), (ankle + side, 36)], 12, @color.lit(0.55))
    }
  }
}

pub fn Whistler.lay_crown(self, edit mason: Mason) {
  Emblem.crown.lay(edit mason, @at(-4, 314), 50 * @scale, gold)
}

// The eyes are shut and the lips are pursed.
fn Whistler.lay_face(self, edit mason: Mason) {
  for eye in [
    [(-18.0, 250.0), (-13.0, 255.0), (-7.0, 253.0)],
    [(6.0, 256.0), (11.0, 260.0), (17.0, 257.0)],
  ] {
    lay_stroke(edit mason, @path(eye), 3.6 * @scale, ink)
  }

  mason.fit(Shape.regular(@at(12, 235), 5.5 * @scale, 8), ink)
  @lay_ring(edit mason, (12, 235), 7.5, 4.5, rgb(0xc8384a))
  mason.fit(Shape.regular(@at(-13, 236), 7.5 * @scale, 6), @skin.mix(rgb(0xff5a64), 0.5))
  face = Shape.regular(@at(0, 244), 32.5 * @scale, 16)
  for size in [10.0, 5.0] { mason.pave(face, size * @scale, _ => @skin) }
}

fn Whistler.lay_arm(self, edit mason: Mason, joints: [(F64, F64)], hand: (F64, F64)) {
  mason.fit(Shape.regular(@at(hand.0, hand.1), 13 * @scale, 7), ivory)
  path = @path(joints)
  for side in [-1.0, 1.0] {
    // A sleeve is two rows wide, and both bend at the elbow.
    (upper, lower) =
      ((path[1] - path[0]).normalize_or_zero(), (path[2] - path[1]).normalize_or_zero())
    normals = [upper, (upper + lower).scale(1 / (1 + upper.dot(lower))), lower]
    row = List.filled_by(3, i => path[i] + normals[i].perpendicular().scale(5.5 * side * @scale))
    lay_stroke(edit mason, row, 11 * @scale, @color.lit(0.97 + 0.13 * side * @facing))
  }
}

fn Whistler.lay_parka(self, edit mason: Mason) {
  @lay_row(edit mason, [(-54, 84), (-20, 78), (20, 78), (54, 84)], 14, ivory)
  for i in -2..=2 {
    mason.fit(Shape.regular(@at(F64(i) * 18, 105), 8.5 * @scale, 4), ivory)
  }

  coat = Shape.of(@path([(-28, 202), (28, 202), (52, 84), (-52, 84)]))
  mason.pave(
    coat,
    11.5 * @scale,
    at => @color.lit(0.94 + (at.x - @feet.x) * @facing / (220 * @scale)),
  )
}

fn Whistler.lay_row(self, edit mason: Mason, points: [(F64, F64)], width: F64, color: Color) {
  mason.course(@path(points), width * @scale, 11 * @scale, _ => color)
}

fn Whistler.lay_ring(
  self,
  edit mason: Mason,
  center: (F64, F64),
  radius: F64,
  width: F64,
  color: Color,
) {
  circle = List.filled_by(
    49,
    i => @at(center.0, center.1) + direction(pi / 2 + tau * F64(i) / 48).scale(radius * @scale),
  )
  mason.course(circle, width * @scale, min(10, 0.8 * radius) * @scale, _ => color)
}
