// All that's worked out for one pole: its span, its pull, its guys and what's wrong with it.
import ./geometry { Point, Segment }
import ./guys/bracing { Bracing, first_run_into }
import ./limits { Limits }
import ./line { Line }
import ./pull { Force, unbalanced_pull }
import ./role { Role, role_of, turn_at }
import ./site { Site }
import ./warnings/pole_warnings { warnings_at }
import ./warnings/warning { Warning }
import ./warnings/warning_spec { is_rightly_warned }

pub data Station {
  key index: Size,
  at: Point,
  role: Role,
  // The degrees by which the line turns here. It's none unless just two spans meet.
  turn: Int?,
  span: Segment?,
  pull: Force,
  bracing: Bracing,
  warnings: List<Warning>,
}

pub fn Station.is_unguyed(self) -> Bool { @warnings.any(warning => warning is :unguyed(_)) }

pub spec fn Station.has_clashing_guys(self) -> Bool {
  @warnings.any(warning => warning is :clashing_guys(_))
}

pub fn Station.has_span_warning(self) -> Bool {
  @warnings.any(warning => warning.subject() == :span)
}

// `bracings` has every pole's.
pub fn Station.new(
  line: Line,
  index: Size,
  bracings: [Bracing],
  site: Site,
  limits: Limits,
) -> Station {
  require index < line.poles.size == bracings.size
  claim result.index == index and result.at == line.poles[index].at
  claim result.span == if index > 0 { some(line.span_to(index)) } else { none }
  claim identical(result.pull, unbalanced_pull(line, index, limits))
  claim result.bracing == bracings[index]
  claim is_rightly_warned(result, line, site, limits)
  claim result.has_clashing_guys() == (first_run_into(bracings, index) is not none)

  turn = turn_at(line, index)
  Station {
    index,
    at: line.poles[index].at,
    role: role_of(line, index, turn),
    turn,
    span: if index > 0 { some(line.span_to(index)) } else { none },
    pull: unbalanced_pull(line, index, limits),
    bracing: bracings[index],
    warnings: warnings_at(line, index, bracings, site, limits),
  }
}
