import extra/data_table { column }
import ./materials { Item }

pub view MaterialsTable(rows: List<Item>) {
  live columns = [
    column("name", "Item", sortable: false),
    column("quantity", "Quantity", sortable: false, numeric: true),
    column("basis", "Counted as", sortable: false),
  ]
  live table = data_table.table(rows, item => item.name, @columns)

  <data_table.Table table={@table} label="Materials">
    view cell(item, field) {
      match field {
        "name" => "{item.name}"
        "quantity" => <strong>
          {item.quantity.with_commas()} if item.unit != "each" { " {item.unit}" }
        </strong>
        else => <span class="muted">{item.basis}</span>
      }
    }
  </data_table.Table>
}
