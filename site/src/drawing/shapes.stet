// Points, and the SVG path data for a few shapes.

pub data Point { x: F64, y: F64 }

pub fn point(x: F64, y: F64) -> Point { Point { x, y } }

pub fn Point.plus(self, offset: Point, times: F64 = 1.0) -> Point {
  point(@x + offset.x * times, @y + offset.y * times)
}

// A step of length one, clockwise from the right.
pub fn heading(radians: F64) -> Point { point(radians.cos(), radians.sin()) }

// The point at `t`, from 0 to 1, along a cubic Bézier curve.
pub fn on_curve(controls: [Point], t: F64) -> Point {
  u = 1.0 - t
  var sum = point(0.0, 0.0)
  for i, weight in [u * u * u, 3.0 * u * u * t, 3.0 * u * t * t, t * t * t] {
    sum = sum.plus(controls[i], times: weight)
  }

  sum
}

pub fn line(points: [Point]) -> Text {
  "M" + points.map(p => "{p.x.to_fixed(1)} {p.y.to_fixed(1)}").join("L")
}

// Every closed shape runs clockwise, so that two in one path don't cancel where they overlap.
pub fn polygon(corners: [Point]) -> Text {
  var area = 0.0
  for i, corner in corners {
    next = corners[(i + 1) % corners.size]
    area += corner.x * next.y - next.x * corner.y
  }

  (if area < 0.0 { line(corners.reversed()) } else { line(corners) }) + "Z"
}

pub fn circle(center: Point, radius: F64) -> Text {
  r = radius.to_fixed(1)
  left = (center.x - radius).to_fixed(1)
  right = (center.x + radius).to_fixed(1)
  y = center.y.to_fixed(1)
  "M{left} {y}A{r} {r} 0 0 1 {right} {y}A{r} {r} 0 0 1 {left} {y}Z"
}
