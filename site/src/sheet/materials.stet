// What to load on the truck.
import fields
import ../limits { Limits }
import ../line { Line, span_feet }
import ../survey { Survey }

// Wire is ordered this much longer than the spans, for sag and splices.
pub const wire_allowance_percent = 5

// Each guy takes this many more feet of cable than its length, to make up its two ends.
pub const guy_tail_feet = 6

pub data Materials {
  poles: Int,
  route_feet: Int,
  phase_feet: Int,
  neutral_feet: Int,
  pin_insulators: Int,
  dead_ends: Int,
  anchors: Int,
  guy_feet: Int,
  transformers: Int,
}

pub fn Materials.new(survey: Survey, line: Line, limits: Limits) -> Materials {
  route_feet = survey.stations.sum(station => station.span.map(span => span_feet(span)) else 0)
  one_wire = (route_feet * (100 + wire_allowance_percent)).ceil_div(100)
  guys = survey.stations.flat_map(station => station.bracing.guys())
  tied_off = survey.stations.filter(station => station.role.ties_off)
  Materials {
    poles: survey.stations.size - 1,  // The tap is there already.
    route_feet,
    phase_feet: one_wire * limits.circuit.phases,
    neutral_feet: one_wire,
    pin_insulators: (survey.stations.size - tied_off.size) * limits.circuit.wires(),
    dead_ends: tied_off.sum(station => line.neighbors(station.index).size) * limits.circuit.wires(),
    anchors: guys.size,
    guy_feet: guys.sum(guy => guy.cable_length().ceil().to_int_clamped() + guy_tail_feet),
    transformers: survey.services.count(service => service.pole is not none),
  }
}

pub data Item { name: Text, quantity: Int, unit: Text, basis: Text }
pub Item is fields.Fields

pub fn Materials.items(self) -> List<Item> {
  wire_basis = "{@route_feet.with_commas()} ft of line, plus {wire_allowance_percent}%"
  [
    item("Poles", @poles, "each", "Not counting the tap"),
    item("Phase wire", @phase_feet, "ft", "{wire_basis}, for each phase"),
    item("Neutral wire", @neutral_feet, "ft", wire_basis),
    item("Pin insulators", @pin_insulators, "each", "One a wire, at turns of up to 30°"),
    item("Dead-ends", @dead_ends, "each", "One a wire each way, at the other poles"),
    item("Anchors", @anchors, "each", "One a guy"),
    item("Guy cable", @guy_feet, "ft", "Plus {guy_tail_feet} ft a guy for its ends"),
    item("Transformers", @transformers, "each", "One for each farm that's reached"),
  ]
}

fn item(name: Str, quantity: Int, unit: Str, basis: Str) -> Item {
  Item { name, quantity, unit, basis }
}
