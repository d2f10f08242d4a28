// What kind of pole each is, which follows from how the line turns there.
import ./line { Line }
import ./pull { Force }

// The most degrees by which the line turns at a straight pole, and at an angle pole.
const straight_degrees = 2
const angle_degrees = 30

// A pole's role decides its hardware. Wires rest on pins at a straight or an angle pole, and are
// tied off at the others.
pub table Role | label: Str | ties_off: Bool {
  tap          | "Tap"      | true
  straight     | "Straight" | false
  angle        | "Angle"    | false
  corner       | "Corner"   | true
  branch       | "Branch"   | true
  end          | "End"      | true
}

// The degrees by which the line turns at a pole. It's none unless just two spans meet.
pub fn turn_at(line: Line, index: Size) -> Int? {
  if index == 0 { return none }
  [back, ahead] = line.neighbors(index) else return none
  (from, at, to) = (line.poles[back].at, line.poles[index].at, line.poles[ahead].at)
  (arriving, leaving) = (Force.toward(from, at, 1.0), Force.toward(at, to, 1.0))
  cosine = (arriving.x * leaving.x + arriving.y * leaving.y).clamp(-1.0, 1.0)
  cosine.acos().to_degrees().round().to_int_clamped()
}

pub fn role_of(line: Line, index: Size, turn: Int?) -> Role {
  if index == 0 { return :tap }
  degrees = turn else return if line.neighbors(index).size == 1 { :end } else { :branch }
  if degrees <= straight_degrees {
    :straight
  } else if degrees <= angle_degrees {
    :angle
  } else {
    :corner
  }
}
