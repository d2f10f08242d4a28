// What can be in a guy's way.
import ../geometry { Point, Segment }
import ../lead { longest_lead, longest_own_lead }
import ../line { Line, Pole }
import ../site { Site, setback }
import ./guy { Guy }

// Spans and guys have to stay more than this many feet apart, unless they share a pole.
pub const wire_clearance = 5

// A span is known by the pole that it feeds.
pub type Hindrance =
  | obstruction(name: Text)
  | refusal(owner: Text)
  | edge_of_plan
  | existing_line
  | span(fed: Size)
  | pole(other: Size)
  | overload

// A wire to keep clear of, and what's said to be in the way of a guy that doesn't.
pub data Wire { path: Segment, hindrance: Hindrance }

// Whether a wire is close enough to a pole that it might be in the way of even the longest guy.
pub fn may_hinder(wire: Segment, pole: Point) -> Bool {
  wire.may_pass_near(Segment { from: pole, to: pole }, longest_lead + wire_clearance)
}

// Whether there's a span that feeds `fed`, and it isn't on this pole.
pub spec fn is_foreign(line: Line, fed: Size, pole: Size) -> Bool {
  1 <= fed < line.poles.size and fed != pole and line.poles[fed].feeder != pole
}

// Poles are spaced so that the page's own leads can't land an anchor on one, but a longer lead can.
pub fn has_long_lead(pole: Pole) -> Bool { pole.lead is some(feet) and feet > longest_own_lead }

// The wires that a pole's guys have to keep clear of, in the order in which they're blamed. The
// wires on the pole itself are left out, and the existing line is on the tap. For a long lead, the
// pole at the far end of each of its own spans counts as a wire of no length.
pub fn wires_around(line: Line, pole: Size, site: Site) -> List<Wire> {
  require pole < line.poles.size

  // It has every such wire that's within a guy's reach, and nothing else.
  claim if pole > 0 { result.any(wire => wire.path == site.existing_line) }
  claim every fed in 1..line.poles.size {
    if is_foreign(line, fed, pole) and may_hinder(line.span_to(fed), line.poles[pole].at) {
      result.any(wire => wire.path == line.span_to(fed))
    }
  }

  claim every other, it in line.poles {
    if has_long_lead(line.poles[pole])
        and line.are_joined(pole, other)
        and may_hinder(foot_of(it), line.poles[pole].at) {
      result.any(wire => wire.path == foot_of(it))
    }
  }

  claim every wire in result {
    match wire.hindrance {
      :existing_line => pole > 0 and wire.path == site.existing_line
      :span(fed) => is_foreign(line, fed, pole) and wire.path == line.span_to(fed)
      :pole(other) => has_long_lead(line.poles[pole])
        and other < line.poles.size
        and line.are_joined(pole, other)
        and wire.path == foot_of(line.poles[other])
      else => false
    }
  }

  var wires = List<Wire>()
  if pole > 0 {
    wires.push(Wire { path: site.existing_line, hindrance: :existing_line })
  }

  for fed in 1..line.poles.size {
    invariant every other, it in line.poles {
      is_done = line.are_joined(pole, other) and max(pole, other) < fed
      if has_long_lead(line.poles[pole])
          and is_done
          and may_hinder(foot_of(it), line.poles[pole].at) {
        wires.any(found => found.path == foot_of(it))
      }
    }

    feeder = line.poles[fed].feeder
    wire = if fed != pole and feeder != pole {
      Wire { path: line.span_to(fed), hindrance: :span(fed) }
    } else if has_long_lead(line.poles[pole]) {
      neighbor = if fed == pole { feeder } else { fed }
      Wire { path: foot_of(line.poles[neighbor]), hindrance: :pole(neighbor) }
    } else {
      continue
    }

    if may_hinder(wire.path, line.poles[pole].at) { wires.push(wire) }
  }

  wires
}

pub fn foot_of(pole: Pole) -> Segment { Segment { from: pole.at, to: pole.at } }

// The anchor is out of every road, driveway, creek, pond and building, the cable passes over none
// of them, and neither is on land whose owner has refused, nor the anchor right beside it.
pub spec fn is_well_placed(guy: Guy, site: Site) -> Bool {
  site.ways.all(way => not way.is_near(guy.anchor) and not way.is_under(guy.path()))
    and site.obstacles.all(
      it => not it.region.has(guy.anchor) and not it.region.touches(guy.path())
    )
    and site.parcels.all(parcel => not (parcel.is_refused and parcel.region.touches(guy.path())))
    and site.parcels.all(it => not (it.is_refused and it.region.borders(guy.anchor, setback)))
}

pub spec fn is_clear_of(guy: Guy, wires: [Wire]) -> Bool {
  wires.all(wire => not wire.path.passes_near(guy.path(), wire_clearance))
}

// Where several things are in a guy's way, the ground is blamed first, and the wires last.
pub fn in_the_way_of(guy: Guy, wires: [Wire], site: Site) -> Hindrance? {
  claim (result is none) == (is_well_placed(guy, site) and is_clear_of(guy, wires))

  if site.obstruction_at(guy.anchor) is some(name) { return :obstruction(name) }
  if site.obstruction_along(guy.path()) is some(name) { return :obstruction(name) }
  if site.refuser_along(guy.path()) is some(owner) { return :refusal(owner) }
  if site.refuser_beside(guy.anchor) is some(owner) { return :refusal(owner) }
  wires.first_where(wire => wire.path.passes_near(guy.path(), wire_clearance))?.hindrance
}
