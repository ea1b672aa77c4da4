// Strokes that the page can draw by itself, which also let someone work without a pointer.
import math { pi, tau }
import random
import ./geometry { Vector }
import ./poster { Shape, Stroke }

// Patterns are designed on a sheet of this size, and then stretched to fit the poster's.
const design = Vector { x: 1200.0, y: 900.0 }
const middle = design / 2.0

pub table Pattern | label: Str {
  tangle          | "Tangle"
  loops           | "Loops"
  zigzag          | "Zigzag"
  spiral          | "Spiral"
  heart           | "Heart"
  surprise        | "Surprise me"
}

// Only a surprise depends on the seed.
pub fn Pattern.strokes(self, shape: Shape, seed: u64 = 0) -> List<Stroke> {
  lines: List<List<Vector>> = match self {
    :tangle => [tangle.flat_map(leg => curve_through(leg))]
    :loops => [loops(235.0), loops(665.0)]
    :zigzag => [zigzag(0.0), zigzag(270.0), zigzag(540.0)]
    :spiral => [spiral()]
    :heart => [heart(1.0), heart(0.62)]
    :surprise => [surprise(seed)]
  }

  lines.map(line => line.map(position => shape.point_stretched_from(design, position)))
}

// The tape folds where one of these legs meets the next.
const tangle: List<List<(Int, Int)>> = [
  [
    (60, 170), (240, 100), (440, 115), (600, 210), (630, 340), (530, 400), (440, 320), (500, 190),
    (680, 95), (900, 90), (1120, 150),
  ],
  [(1120, 150), (880, 270)],
  [
    (880, 270), (1040, 320), (1115, 450), (1040, 580), (880, 590), (700, 520), (500, 520),
    (300, 490), (140, 330),
  ],
  [
    (140, 330), (85, 490), (125, 660), (290, 780), (510, 810), (700, 740), (850, 600), (900, 460),
    (820, 375), (730, 450), (750, 620), (880, 770), (1010, 815), (1150, 770),
  ],
]

// A Catmull-Rom spline.
fn curve_through(stops: [(Int, Int)]) -> List<Vector> {
  points = stops.map(((x, y)) => Vector { x: F64(x), y: F64(y) })
  var curve = List<Vector>()
  for i in 1..points.size {
    (from, to) = (points[i - 1], points[i])
    leaving = (to - points[max(i - 2, 0)]) / 2.0
    arriving = (points[min(i + 1, points.size - 1)] - from) / 2.0
    curve.append(sampled(14, t => {
      bulge = (leaving * (1.0 - t) - arriving * t) * (t * (1.0 - t))
      from.toward(to, t * t * (3.0 - 2.0 * t)) + bulge
    }))
  }

  curve
}

fn loops(y: F64) -> List<Vector> {
  sampled(240, t => {
    angle = t * 3.0 * tau
    Vector { x: 60.0 + 1080.0 * t + 165.0 * angle.sin(), y: y + 150.0 * angle.cos() }
  })
}

// The short legs are the ones that lie face down.
fn zigzag(top: F64) -> List<Vector> {
  corners = List.filled_by(6, i => {
    Vector { x: F64(60 + i / 2 * 345 + i % 2 * 390), y: top + F64(265 - i % 2 * 170) }
  })

  var line = List<Vector>()
  for i in 1..corners.size {
    line.append(sampled(20, t => corners[i - 1].toward(corners[i], t)))
  }

  line
}

fn spiral() -> List<Vector> {
  sampled(420, t => {
    (angle, radius) = (pi + t * 4.0 * tau, 410.0 - 335.0 * t)
    middle + Vector { x: 25.0 + 1.32 * radius * angle.cos(), y: 20.0 + radius * angle.sin() }
  })
}

fn heart(scale: F64) -> List<Vector> {
  half = curve_through([
    (600, 830), (380, 690), (180, 500), (120, 290), (220, 120), (420, 95), (600, 230),
  ])
  whole = half + half.reversed().map(point => Vector { x: design.x - point.x, y: point.y })
  whole.map(point => Vector { x: 600.0, y: 500.0 }.toward(point, scale))
}

// A wander often buries itself in one corner, so this takes the most spread out of several.
fn surprise(seed: u64) -> List<Vector> {
  tries = List.filled_by(24, i => wander(seed *% 24 +% u64(i)))
  tries.max_by(line => squares_visited(line)) else panic("there's always a try")
}

fn squares_visited(line: [Vector]) -> Int {
  Set.of(line.map(at => (at.x.to_int_clamped() / 90, at.y.to_int_clamped() / 90))).size
}

// Swerves at random, and folds where it bounces off an edge of the sheet.
fn wander(seed: u64) -> List<Vector> {
  var dice = random.new(seed)
  var line = List<Vector>(), at = Vector { x: 90.0, y: 150.0 }
  var heading = dice.float() * 0.5, swerve = 0.0
  for step in 1..=480 {
    line.push(at)
    if step % 30 == 0 { swerve = (dice.float() - 0.5) * 0.16 }
    heading += swerve
    ahead = at + stride(heading) - middle
    if ahead.x.abs() > middle.x - 70.0 { heading = pi - heading }
    if ahead.y.abs() > middle.y - 70.0 { heading = -heading }
    at += stride(heading)
  }

  line
}

fn stride(heading: F64) -> Vector { Vector { x: heading.cos(), y: heading.sin() } * 12.0 }

// Follows a curve as t goes from 0 to 1.
fn sampled(steps: Int, curve: fn(F64) -> Vector) -> List<Vector> {
  List.filled_by(steps + 1, i => curve(F64(i) / F64(steps)))
}
