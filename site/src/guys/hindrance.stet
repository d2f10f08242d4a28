// What can be in a guy's way.
import ../geometry { Point, Segment }
import ../lead { longest_lead, longest_own_lead }
import ../line { Line, Pole }
import ../site { Site, setback }
import ./guy { Guy }

// Spans and guys have to stay more than this many feet apart, unless they share a pole.
pub const wire_clearance = 5

// What's blamed when a guy won't do. A span is known by the pole that it feeds.
pub type Hindrance =
  | obstruction(name: Text)
  | refusal(owner: Text)
  | edge_of_plan
  | existing_line
  | span(fed: Size)
  | pole(other: Size)
  | overload

// A part of the line, new or existing, that a guy has to keep clear of.
pub type Hazard =
  | existing_line(Segment)
  | span(fed: Size, wire: Segment)
  | pole(other: Size, at: Point)

pub fn Hazard.is_near(self, guy: Guy) -> Bool {
  match self {
    :existing_line(wire) | :span(_, wire) => wire.passes_near(guy.path(), wire_clearance)
    :pole(_, at) => guy.path().is_near(at, wire_clearance)
  }
}

fn Hazard.hindrance(self) -> Hindrance {
  match self {
    :existing_line(_) => :existing_line
    :span(fed, _) => :span(fed)
    :pole(other, _) => :pole(other)
  }
}

// Whether a wire is close enough to a pole that it might be in the way of even the longest guy.
pub fn may_hinder(wire: Segment, pole: Point) -> Bool {
  wire.may_pass_near(Segment { from: pole, to: pole }, longest_lead + wire_clearance)
}

// Whether there's a span that feeds `fed`, and it isn't on this pole.
pub spec fn is_foreign(line: Line, fed: Size, pole: Size) -> Bool {
  1 <= fed < line.poles.size and fed != pole and line.poles[fed].feeder != pole
}

// Poles are spaced so that the page's own leads can't land an anchor on one, but a longer lead can.
pub fn has_long_lead(pole: Pole) -> Bool { pole.lead is some(feet) and feet > longest_own_lead }

// What a pole's guys have to keep clear of, in the order in which it's blamed. The wires on the
// pole itself are left out, and the existing line is on the tap. A long lead also has to keep clear
// of the pole's neighbors. Any other pole ends a span, so it needs no hazard of its own.
pub fn hazards_around(line: Line, pole: Size, site: Site) -> List<Hazard> {
  require pole < line.poles.size

  // It has all of those that are within a guy's reach, and nothing of any other kind.
  claim if pole > 0 { result.has(:existing_line(site.existing_line)) }
  claim every fed in 1..line.poles.size {
    if is_foreign(line, fed, pole) and may_hinder(line.span_to(fed), line.poles[pole].at) {
      result.has(:span(fed, line.span_to(fed)))
    }
  }

  claim every other, it in line.poles {
    if has_long_lead(line.poles[pole]) and line.are_joined(pole, other) {
      result.has(:pole(other, it.at))
    }
  }

  claim every hazard in result {
    match hazard {
      :existing_line(wire) => pole > 0 and wire == site.existing_line
      :span(fed, wire) => is_foreign(line, fed, pole) and wire == line.span_to(fed)
      :pole(other, at) => has_long_lead(line.poles[pole])
        and other < line.poles.size
        and line.are_joined(pole, other)
        and at == line.poles[other].at
    }
  }

  var hazards = List<Hazard>()
  if pole > 0 { hazards.push(:existing_line(site.existing_line)) }
  for fed in 1..line.poles.size {
    invariant every other, it in line.poles {
      is_done = line.are_joined(pole, other) and max(pole, other) < fed
      if has_long_lead(line.poles[pole]) and is_done { hazards.has(:pole(other, it.at)) }
    }

    feeder = line.poles[fed].feeder
    if fed != pole and feeder != pole {
      wire = line.span_to(fed)
      if may_hinder(wire, line.poles[pole].at) { hazards.push(:span(fed, wire)) }
    } else if has_long_lead(line.poles[pole]) {
      neighbor = if fed == pole { feeder } else { fed }
      hazards.push(:pole(neighbor, line.poles[neighbor].at))
    }
  }

  hazards
}

// The anchor is out of every road, driveway, creek, pond and building, the cable passes over none
// of them, and neither is on land whose owner has refused, nor the anchor right beside it.
pub spec fn is_well_placed(guy: Guy, site: Site) -> Bool {
  site.ways.all(way => not way.is_near(guy.anchor) and not way.is_under(guy.path()))
    and site.obstacles.all(
      it => not it.region.has(guy.anchor) and not it.region.touches(guy.path())
    )
    and site.parcels.all(parcel => not (parcel.is_refused and parcel.region.touches(guy.path())))
    and site.parcels.all(it => not (it.is_refused and it.region.borders(guy.anchor, setback)))
}

pub spec fn is_clear_of(guy: Guy, hazards: [Hazard]) -> Bool {
  hazards.all(hazard => not hazard.is_near(guy))
}

// Where several things are in a guy's way, the ground is blamed first, and the line last.
pub fn in_the_way_of(guy: Guy, hazards: [Hazard], site: Site) -> Hindrance? {
  claim (result is none) == (is_well_placed(guy, site) and is_clear_of(guy, hazards))

  if site.obstruction_at(guy.anchor) is some(name) { return :obstruction(name) }
  if site.obstruction_along(guy.path()) is some(name) { return :obstruction(name) }
  if site.refuser_along(guy.path()) is some(owner) { return :refusal(owner) }
  if site.refuser_beside(guy.anchor) is some(owner) { return :refusal(owner) }
  hazards.first_where(hazard => hazard.is_near(guy))?.hindrance()
}
