import icons { Icon }
import extra/data_table { column }
import ../planner
import ./paging { every_row }
import ./permission_list { Request }

pub view PermissionTable(rows: List<Request>) {
  var query = every_row

  live columns = [
    column("owner", "Owner"),
    column("parcel", "Parcel"),
    column("acres", "Acres", numeric: true),
    column("uses", "Needed for", sortable: false),
    column("is_refused", "Refused", sortable: false),
  ]
  live table = data_table.table(
    rows,
    request => request.parcel,
    @columns,
    @query,
    default_sort: "owner",
    on.query: @query = value,
  )

  <data_table.Table table={@table} label="Permissions">
    view cell(request, field) {
      match field {
        "owner" => <strong>{request.owner}</strong>
        "acres" => "{request.acres.to_fixed(1)}"
        "uses" => <div>
          for i, use in request.uses key i { <div>{use}</div> }
        </div>
        "is_refused" => <input
          type="checkbox"
          aria-label="{request.owner} has refused parcel {request.parcel}"
          checked={request.is_refused}
          on.change={planner.set_refused(request.parcel, checked)}
        />
        else => "{@table.cell_text(request, field)}"
      }
    }
  </data_table.Table>
  <Refusals/>
}

// A parcel leaves the list once the line is off it, so its refusal is taken back from here.
view Refusals() {
  live refused = planner.site.parcels.filter(parcel => parcel.is_refused)

  if not @refused.is_empty() {
    <div class="row refusals">
      <span class="muted">"Keeping off"</span>
      for parcel in @refused {
        <button
          class="small"
          aria-label="Allow {parcel.owner} {parcel.number} again"
          on.click={planner.set_refused(parcel.number, false)}
        >
          "{parcel.owner} {parcel.number}" <Icon name={icons.x}/>
        </button>
      }
    </div>
  }
}
