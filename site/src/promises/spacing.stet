// What's promised of the line itself. The rest of that is claimed in line.stet.
import ../geometry { distance_squared }
import ../line { Line }

// No two poles are closer than 50 feet.
pub proof fn no_poles_crowd(line: Line) {
  claim every pole in 0..line.poles.size {
    every other in 0..pole {
      distance_squared(line.poles[pole].at, line.poles[other].at) >= 50 * 50
    }
  }
}
