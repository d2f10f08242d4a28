// The crew's limits. Lengths are in feet, and forces are in pounds.
import json { Json }

pub type SpanLimit = Int where 50 <= it <= 2000, "Enter a whole number from 50 to 2000."
pub type Tension = Int where 10 <= it <= 10_000, "Enter a whole number from 10 to 10000."
pub type Strength = Int where 100 <= it <= 50_000, "Enter a whole number from 100 to 50000."

// Each circuit has a neutral wire as well as its phases.
pub table Circuit | label: Str          | phases: Int {
  single_phase    | "1 phase, 2 wires"  | 1
  two_phase       | "2 phases, 3 wires" | 2
  three_phase     | "3 phases, 4 wires" | 3
}

pub fn Circuit.wires(self) -> Int { @phases + 1 }

pub data Limits {
  longest_span: SpanLimit = 250,
  wire_tension: Tension = 900,
  circuit: Circuit = :single_phase,
  // The most unbalanced pull that a pole can take without a guy.
  pole_limit: Strength = 500,
  guy_rating: Strength = 4000,
}

pub Limits is Json

// Every wire is strung to the same tension, so each span pulls this hard on both of its poles.
pub fn Limits.span_tension(self) -> Int { @wire_tension * @circuit.wires() }
