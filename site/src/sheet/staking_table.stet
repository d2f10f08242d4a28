import extra/data_table { column }
import ../line { pole_name }
import ./paging { every_row }
import ./staking_list { Stake }

pub view StakingTable(rows: List<Stake>) {
  var query = every_row

  live columns = [
    column("pole", "Pole"),
    column("role", "Type"),
    column("east", "East, ft", numeric: true),
    column("north", "North, ft", numeric: true),
    column("land", "Land"),
    column("span", "Span, ft", numeric: true),
    column("route", "Bearing", sortable: false),
    column("pull", "Pull, lb", numeric: true),
    column("guys", "Anchors", sortable: false),
    column("notes", "Notes", sortable: false),
  ]
  live table =
    data_table.table(rows, stake => "{stake.pole}", @columns, @query, on.query: @query = value)

  <data_table.Table table={@table} label="Staking list">
    view cell(stake, field) {
      match field {
        "pole" => <strong>{pole_name(stake.pole)}</strong>
        "pull" => "{stake.pull.with_commas()}"
        "guys" => <div>
          for i, guy in stake.guys key i { <div>{guy}</div> }
        </div>
        "notes" => <Notes stake={stake}/>
        else => "{@table.cell_text(stake, field)}"
      }
    }
  </data_table.Table>
}

view Notes(stake: Stake) {
  <div class="notes">
    for i, warning in stake.warnings key i { <div class="danger">{warning}</div> }
    for i, note in stake.notes key i { <div>{note}</div> }
  </div>
}
