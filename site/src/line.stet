// The poles of a line, and which feeds which. A pole is known by its place in the list. The first
// is the tap, an existing pole where the new line begins.
import json { Json }
import ./geometry { Point, Segment, distance_squared }
import ./lead { Lead }

// This is longer than any lead that the page picks, though not than every one that can be set.
pub const least_spacing = 50

// `feeder` is the pole that this one's span comes from. The tap names itself. `lead` is none if
// that's left to the page.
pub data Pole { at: Point, feeder: Size, lead: Lead? = none }

pub type Line { pub readonly poles: List<Pole> } where poles.size >= 1
  // Every pole is fed by an earlier one, so all of them lead back to the tap and there's no loop.
  claim every i in 1..@poles.size { @poles[i].feeder < i }
  claim @poles[0].feeder == 0
  // allow(slow-guard): a line has some dozens of poles, and only so many this far apart fit on a plan.
  claim every i in 0..@poles.size {
    every j in 0..@poles.size { i == j or are_spaced(@poles[i].at, @poles[j].at) }
  }

pub Line is Json

fn are_spaced(a: Point, b: Point) -> Bool {
  claim result == (distance_squared(b, a) >= least_spacing * least_spacing)

  distance_squared(a, b) >= least_spacing * least_spacing
}

pub fn pole_name(index: Int) -> Text {
  if index == 0 { "Tap" } else { "P{index}" }
}

pub fn Line.new(tap: Point) -> Line { Line { poles: [Pole { at: tap, feeder: 0 }] } }

// The span that feeds a pole.
pub fn Line.span_to(self, index: Size) -> Segment {
  require 1 <= index < @poles.size

  Segment { from: @poles[@poles[index].feeder].at, to: @poles[index].at }
}

pub spec fn Line.are_joined(self, a: Size, b: Size) -> Bool {
  require a < @poles.size and b < @poles.size

  a != b and (@poles[a].feeder == b or @poles[b].feeder == a)
}

// The poles whose spans come from this one.
pub fn Line.fed_from(self, index: Size) -> List<Size> {
  require index < @poles.size

  @neighbors(index).filter(other => other != 0 and @poles[other].feeder == index)
}

// The poles that have a span to this one, each named once.
pub fn Line.neighbors(self, index: Size) -> List<Size> {
  require index < @poles.size
  claim every other in 0..@poles.size {
    result.count(it => it == other) == if @are_joined(index, other) { 1 } else { 0 }
  }

  claim every other in result { other < @poles.size }

  var found = List<Size>()
  if index > 0 { found.push(@poles[index].feeder) }
  for other in index + 1..@poles.size {
    if @poles[other].feeder == index { found.push(other) }
  }

  found
}

pub fn Line.has_room_at(self, point: Point) -> Bool {
  @poles.all(pole => are_spaced(pole.at, point))
}

// Returns false for the tap, or if another pole is too close.
pub fn Line.move(edit self, index: Size, to: Point) -> Bool {
  require index < @poles.size
  claim if result { @poles[index].at == to } else { identical(self, old self) }
  claim result
    == (index > 0 and every i, pole in old @poles { i == index or are_spaced(pole.at, to) })
  claim @poles.size == old @poles.size and @poles[0] == old @poles[0]
  claim @poles[index].feeder == old @poles[index].feeder
  claim @poles[index].lead == old @poles[index].lead
  claim every i, pole in old @poles { i == index or @poles[i] == pole }

  if index == 0 { return false }
  for other, pole in @poles {
    if other != index and not are_spaced(pole.at, to) { return false }
  }

  @poles[index].at = to
  true
}

pub fn Line.set_lead(edit self, index: Size, lead: Lead?) {
  require index < @poles.size
  claim @poles.size == old @poles.size and @poles[index] == Pole { ..old @poles[index], lead }
  claim every i, pole in old @poles { i == index or @poles[i] == pole }

  @poles[index].lead = lead
}

// Adds a pole that's fed from `feeder`, and returns it. It's none if another pole is too close.
pub fn Line.extend(edit self, feeder: Size, to: Point) -> Size? {
  require feeder < @poles.size
  claim (result is not none) == old @has_room_at(to)
  claim @poles == if result is none { old @poles } else { old @poles + [Pole { at: to, feeder }] }
  claim if result is some(added) { @poles[added].lead is none }

  if not @has_room_at(to) { return none }
  @poles.push(Pole { at: to, feeder })
  @poles.size - 1
}

// Puts a pole into the span that feeds `index`. The new pole takes that number, and the later ones
// move up. Returns false if another pole is too close.
pub fn Line.split(edit self, index: Size, at: Point) -> Bool {
  require 1 <= index < @poles.size
  claim result == old @has_room_at(at)
  claim if not result { identical(self, old self) }

  // The span becomes two, and every other pole keeps its place and its span.
  claim if result {
    @poles.size == old @poles.size + 1
      and @span_to(index) == Segment { from: old @span_to(index).from, to: at }
      and @span_to(index + 1) == Segment { from: at, to: old @poles[index].at }
      and (every i in 0..index { @poles[i] == old @poles[i] })
      and every i in index + 1..old @poles.size { @span_to(i + 1) == (old self).span_to(i) }
  }

  // The new pole has no lead, and those that are renumbered take theirs with them.
  claim if result {
    @poles[index].lead is none
      and every i in index..old @poles.size { @poles[i + 1].lead == old @poles[i].lead }
  }

  if not @has_room_at(at) { return false }
  var poles = @poles.map(pole => {
    Pole { ..pole, feeder: if pole.feeder >= index { pole.feeder + 1 } else { pole.feeder } }
  })

  poles[index].feeder = index
  poles.insert(index, Pole { at, feeder: @poles[index].feeder, lead: none })
  @poles = poles
  true
}

// The poles that the removed one fed are joined to its own feeder.
pub fn Line.remove(edit self, index: Size) {
  require 1 <= index < @poles.size
  claim @poles.size == old @poles.size - 1
  claim every i in 0..index { @poles[i] == old @poles[i] }
  claim every i in index + 1..old @poles.size {
    source = if old @poles[i].feeder == index { index } else { i }
    @span_to(i - 1) == Segment { from: (old self).span_to(source).from, to: old @poles[i].at }
  }

  claim every i in index + 1..old @poles.size { @poles[i - 1].lead == old @poles[i].lead }

  bypass = @poles[index].feeder
  var poles = @poles.map(pole => {
    feeder = if pole.feeder == index { bypass } else { pole.feeder }
    Pole { ..pole, feeder: if feeder > index { feeder - 1 } else { feeder } }
  })

  poles.remove(index)
  @poles = poles
}

// A span is rounded up, so that one which is over the limit never looks as if it's within it.
pub fn span_feet(span: Segment) -> Int { span.length().ceil().to_int_clamped() }
