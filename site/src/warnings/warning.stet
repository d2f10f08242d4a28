// What can be wrong at a pole. To add a warning, give it a case and a subject here, a test in that
// subject's function in pole_warnings.stet or span_warnings.stet, and a line in warning_spec.stet.
// clear_ground.stet goes by subjects, so the green dots then heed it too.
import ../guys/hindrance { Hindrance }

// A warning about a span belongs to the pole that the span feeds, and one about a service wire to
// the pole with its transformer.
pub type Warning =
  | unguyed(Hindrance)
  | clashing_guys(other: Size)
  | misplaced(obstruction: Text)
  | unmapped_pole
  | unmapped_anchor
  | long_span(feet: Int)
  | over_building(name: Text)
  | over_refused_land(owner: Text)
  | clashing_wires
  | unmapped_span
  | refused_service(farm: Text, owner: Text)

// What a warning is about, which decides whose moves could cause it. The green dots look at these
// in order, so the quickest come first.
pub type Subject = service | ground | span | guys

pub fn Warning.subject(self) -> Subject {
  match self {
    :refused_service(_, _) => :service
    :misplaced(_) | :unmapped_pole => :ground
    :long_span(_) | :over_building(_) | :over_refused_land(_) | :clashing_wires | :unmapped_span =>
      :span
    :unguyed(_) | :clashing_guys(_) | :unmapped_anchor => :guys
  }
}
