// The three lists as CSV files.
import csv { Writer }
import ../line { pole_name }
import ./materials { Item }
import ./permission_list { Request }
import ./staking_list { Stake }

pub fn staking_csv(stakes: [Stake]) -> Text {
  headings = "Pole,Type,East ft,North ft,Land,Span ft,Bearing,Pull lb,Anchors,Warnings,Notes"
  spreadsheet(headings, stakes.map(stake => [
    pole_name(stake.pole),
    stake.role,
    "{stake.east}",
    "{stake.north}",
    stake.land,
    stake.span.map(feet => "{feet}") else "",
    stake.route,
    "{stake.pull}",
    stake.guys.join("; "),
    stake.warnings.join(" "),
    stake.notes.join(" "),
  ]))
}

pub fn permissions_csv(requests: [Request]) -> Text {
  spreadsheet("Owner,Parcel,Acres,Needed for,Refused", requests.map(request => [
    request.owner,
    "Parcel {request.parcel}",  // A spreadsheet would take a bare 14-01 for a date.
    request.acres.to_fixed(1),
    request.uses.join("; "),
    if request.is_refused { "yes" } else { "no" },
  ]))
}

pub fn materials_csv(items: [Item]) -> Text {
  spreadsheet("Item,Quantity,Unit,Counted as", items.map(item => [
    item.name,
    "{item.quantity}",
    item.unit,
    item.basis,
  ]))
}

// Excel needs the mark at the start to read the degree signs.
fn spreadsheet(headings: Str, rows: [List<Text>]) -> Text {
  var writer = Writer.for_people(',')
  for heading in headings.split(',') { writer.write_cell(heading) }
  writer.end_row()
  for row in rows { writer.write_row(row) }
  "\u{feff}{writer.take_text()}"
}
