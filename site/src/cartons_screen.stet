// The first screen, where someone chooses a carton.
import fields
import icons { Icon }
import extra/data_table { DataTable }
import ../../share/measures { kg }
import ../../src/cartons { ListedCarton }
import ./layout { Shell }

// The table sorts and searches by these fields.
data Line { id: Text, code: Text, name: Text, size: Text, grams: Int }

Line is fields.Fields

fn line_for(carton: ListedCarton) -> Line {
  details = carton.details
  Line {
    id: carton.id,
    code: details.code,
    name: details.name,
    size: details.measurements.size_text(),
    grams: details.measurements.grams(),
  }
}

view CartonsScreen() at "/" in Shell {
  live listed = await Server.cartons.list()
  live lines = @listed.map(line_for)
  live columns = [
    data_table.column("code", "Code"),
    data_table.column("name", "Carton"),
    data_table.column("size", "Size"),
    data_table.column("grams", "Weight", searchable: false),
  ]
  live table = data_table.table(@lines, line => line.id, @columns, default_sort: "code")

  <title>"Cartons"</title>
  <header>
    <hgroup><h1>"Cartons"</h1><p>"Choose a carton to see how to stack it."</p></hgroup>
    <a class="button primary" href="/cartons/new"><Icon name={icons.plus}/>"Record a carton"</a>
  </header>
  <DataTable table={@table} label="Cartons" empty="No cartons have been recorded yet.">
    view cell(line, field) {
      match field {
        "code" => <a class="row-link" href="/cartons/{line.id}">{line.code}</a>
        "grams" => "{kg(line.grams)}"
        else => "{@table.cell_text(line, field)}"
      }
    }
  </DataTable>
}
