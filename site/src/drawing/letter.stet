// The path of a broad reed through the letter nun, on a sheet that's 240 by 160.
import ./shapes { Point, heading, on_curve, point, polygon }

// Where the nib is at one moment. `half` reaches from its middle to its upper corner.
pub data Nib { center: Point, half: Point }

// Lanes run across the nib, from -1 at its lower corner to 1 at its upper.
pub fn Nib.at(self, lane: F64) -> Point { @center.plus(@half, times: lane) }

// The reed is cut at a slant and keeps its angle, which is what makes a line swell and thin.
const nib_degrees = -56.0
const nib_width = 27.0

const bowl_curves = [
  [point(173.0, 34.0), point(184.0, 48.0), point(193.0, 64.0), point(191.0, 84.0)],
  [point(191.0, 84.0), point(188.0, 112.0), point(146.0, 127.0), point(108.0, 127.0)],
  [point(108.0, 127.0), point(58.0, 127.0), point(36.0, 104.0), point(57.0, 56.0)],
]

const steps_per_curve = 32

fn nib(center: Point, contact: F64) -> Nib {
  half = point(0.0, 0.0).plus(heading(nib_degrees.to_radians()), times: contact * nib_width / 2.0)
  Nib { center, half }
}

// The pen is lifted onto its corner toward the end, so the bowl finishes in a point.
pub fn bowl() -> List<Nib> {
  last = bowl_curves.size * steps_per_curve - 1
  List.filled_by(last + 1, step => {
    t = F64(step % steps_per_curve) / F64(steps_per_curve)
    lift = max(0.0, (F64(step) / F64(last) - 0.74) / 0.26)
    nib(on_curve(bowl_curves[step / steps_per_curve], t), 1.0 - 0.95 * lift.pow(1.3))
  })
}

// The dot is one short pull, as long as the nib is wide.
pub fn dot() -> List<Nib> {
  pull = heading(44.0.to_radians())
  List.filled_by(11, step => nib(point(107.0, 49.0).plus(pull, times: F64(step) * 2.3), 0.92))
}

// The area that's swept between two lanes, which may wander from one nib to the next.
pub fn sweep(track: [Nib], lanes: fn(Size) -> (F64, F64)) -> Text {
  edges = List.filled_by(track.size, i => {
    (lower, upper) = lanes(i)
    (track[i].at(lower), track[i].at(upper))
  })

  var path = ""
  for i in 1..edges.size {
    path.add(polygon([edges[i - 1].0, edges[i - 1].1, edges[i].1, edges[i].0]))
  }

  path
}
