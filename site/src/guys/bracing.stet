// What the search comes to for one pole, and how that bears on the other poles' guys.
import ../site { Site }
import ./guy { Guy }
import ./hindrance { Hindrance, wire_clearance }

// `avoided` is what ruled out the single guy that was tried first, if anything did.
pub type Bracing = unneeded | guyed(guys: List<Guy>, avoided: Hindrance?) | impossible(Hindrance)

pub fn Bracing.guys(self) -> List<Guy> {
  claim if self is :guyed(guys, _) { result == guys } else { result.is_empty() }

  if self is :guyed(guys, _) { guys } else { [] }
}

pub fn Bracing.has_unmapped_anchor(self, site: Site) -> Bool {
  @guys().any(guy => not site.is_mapped(guy.anchor))
}

// Whether any of these guys is too close to any of the other's.
pub fn Bracing.runs_into(self, other: Bracing) -> Bool {
  claim result == any guy in @guys() {
    any it in other.guys() { guy.path().passes_near(it.path(), wire_clearance) }
  }

  :guyed(ours, _) = self else return false
  :guyed(theirs, _) = other else return false
  ours.any(guy => theirs.any(it => guy.path().passes_near(it.path(), wire_clearance)))
}

// The first other pole whose guys this one's run into. `bracings` has every pole's.
pub fn first_run_into(bracings: [Bracing], pole: Size) -> Size? {
  require pole < bracings.size
  claim (result is none)
    == every other, it in bracings { other == pole or not bracings[pole].runs_into(it) }

  ours = bracings[pole]
  if ours is not :guyed(_, _) { return none }
  for other, theirs in bracings {
    if other != pole and ours.runs_into(theirs) { return other }
  }

  none
}
