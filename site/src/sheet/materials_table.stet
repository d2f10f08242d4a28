import extra/data_table { column }
import ../planner
import ./materials { Materials }

pub view MaterialsTable() {
  live items = Materials(planner.survey, planner.line, planner.limits).items()
  live columns = [
    column("name", "Item", sortable: false),
    column("quantity", "Quantity", sortable: false, numeric: true),
    column("basis", "Counted as", sortable: false),
  ]
  live table = data_table.table(@items, item => item.name, @columns)

  <data_table.Table table={@table} label="Materials">
    view cell(item, field) {
      match field {
        "name" => "{item.name}"
        "quantity" => <strong>
          {item.quantity.with_commas()} if item.unit != "each" { " {item.unit}" }
        </strong>
        else => <span class="muted">{item.basis}</span>
      }
    }
  </data_table.Table>
}
