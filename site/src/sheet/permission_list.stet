// The permission list in words, with a row for each of the survey's permissions.
import fields
import ../line { Line, pole_name }
import ../permissions { Permission }
import ../site { Site }
import ../survey { Survey }
import ../wording

pub data Request { owner: Text, parcel: Text, acres: F64, uses: List<Text>, is_refused: Bool }
pub Request is fields.Fields

pub fn requests(survey: Survey, line: Line, site: Site) -> List<Request> {
  claim result.size == survey.permissions.size
  claim every i, permission in survey.permissions {
    (row, parcel) = (result[i], site.parcels[permission.parcel])
    (row.owner, row.parcel, row.is_refused) == (parcel.owner, parcel.number, parcel.is_refused)
      and row.uses.size == kinds_of_use(permission)
  }

  survey.permissions.map(permission => {
    parcel = site.parcels[permission.parcel]
    Request {
      owner: parcel.owner,
      parcel: parcel.number,
      acres: parcel.acres().round_to(1),
      uses: uses_of(permission, line),
      is_refused: parcel.is_refused,
    }
  })
}

// A row has a phrase for each of these that the parcel is needed for.
pub spec fn kinds_of_use(it: Permission) -> Int {
  min(it.poles.size, 1)
    + min(it.anchors.size, 1)
    + min(it.spans.size, 1)
    + min(it.guys_overhead.size, 1)
    + min(it.services.size, 1)
}

fn uses_of(permission: Permission, line: Line) -> List<Text> {
  claim result.size == kinds_of_use(permission)

  [
    listing("Pole", "Poles", permission.poles.map(pole => pole_name(pole))),
    listing("Anchor for", "Anchors for", anchored_poles(permission.anchors)),
    listing("Span", "Spans", permission.spans.map(pole => wording.span_name(line, pole))),
    listing(
      "Guy overhead from",
      "Guys overhead from",
      permission.guys_overhead.map(pole => pole_name(pole)),
    ),
    listing("Service to", "Services to", permission.services),
  ].filter(text => not text.is_empty())
}

// A pole with two anchors on the parcel is named once, as in "P5 (2)".
fn anchored_poles(anchors: [Size]) -> List<Text> {
  claim result.is_empty() == anchors.is_empty()

  var counts = Map<Size, Int>()
  for pole in anchors { counts.get_or_insert(pole, 0) += 1 }
  counts.map((pole, count) => pole_name(pole) + if count > 1 { " ({count})" } else { "" })
}

fn listing(singular: Str, plural: Str, names: [Text]) -> Text {
  claim result.is_empty() == names.is_empty()

  if names.is_empty() { return "" }
  "{if names.size == 1 { singular } else { plural }} {names.join(", ")}"
}
