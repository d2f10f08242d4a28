// The pull of the wires on a pole, seen from above.
import ./geometry { Point, distance }
import ./limits { Limits }
import ./line { Line }

// Pounds toward the east and the south.
pub data Force { x: F64 = 0.0, y: F64 = 0.0 }
pub Force is vector

// The two points have to differ.
pub fn Force.toward(from: Point, to: Point, pounds: F64) -> Force {
  Force { x: F64(to.x - from.x), y: F64(to.y - from.y) } * (pounds / distance(from, to))
}

pub fn Force.size(self) -> F64 { (@x * @x + @y * @y).sqrt() }

// A force is shown to the nearest pound, and it's that figure which is compared with a limit.
pub fn Force.pounds(self) -> Int { @size().round().to_int_clamped() }

// Degrees clockwise from north, from 0 to 359.
pub fn Force.azimuth(self) -> Int {
  @x.atan2(-@y).to_degrees().round().to_int_clamped().floor_mod(360)
}

// The pull of each span that ends on a pole, in the order of its neighbors.
pub fn span_pulls(line: Line, index: Size, limits: Limits) -> List<Force> {
  require index < line.poles.size

  line.neighbors(index).map(neighbor => {
    Force.toward(line.poles[index].at, line.poles[neighbor].at, F64(limits.span_tension()))
  })
}

pub fn unbalanced_pull(line: Line, index: Size, limits: Limits) -> Force {
  require index < line.poles.size

  var total = Force {}
  for pull in span_pulls(line, index, limits) { total += pull }
  total
}
