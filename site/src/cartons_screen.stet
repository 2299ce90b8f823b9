// The first screen, where someone chooses a carton.
import fields
import icons { Icon }
import extra/data_table { DataTable }
import ../../share/measures { kg }
import ../../src/cartons { ListedCarton }
import ../../src/kinds
import ../../src/limits
import ./figures
import ./layer_drawing { LayerDrawing }
import ./layout { Shell }
import ./typed { Typed }

// The table sorts and searches by these fields. `index` is the carton's place in the server's list.
data Line {
  id: Text,
  index: Int,
  code: Text,
  name: Text,
  size: Text,
  grams: Int,
  pattern: Text,
  kind: Text,
  per_pallet: Int?,
}

Line is fields.Fields

fn line_for(index: Int, listed: ListedCarton) -> Line {
  details = listed.carton.details
  lack = if listed.carton.pattern_count == 0 { "No patterns yet" } else { "None recommended" }
  Line {
    id: listed.carton.id,
    index,
    code: details.code,
    name: details.name,
    size: details.measurements.size_text(),
    grams: details.measurements.grams(),
    pattern: listed.recommended?.name else lack,
    kind: listed.recommended?.kind.name else "",
    per_pallet: listed.recommended?.fit.cartons(),
  }
}

// `kind` is the id of the one kind of pallet to recommend on.
view CartonsScreen(edit kind: Int? = none) at "/" in Shell {
  live listed = await Server.cartons.list(@kind)
  live tower_limits = await Server.limits.current()
  live all_kinds = await Server.kinds.list()
  live kind_in_use = @all_kinds.first_where(it => it.id == @kind and not it.is_retired)?.id
  live lines = List.filled_by(@listed.size, index => line_for(index, @listed[index]))
  live columns = [
    data_table.column("name", "Carton"),
    data_table.column("code", "Code"),
    data_table.column("size", "Size", sortable: false),
    data_table.column("grams", "Weight", searchable: false),
    data_table.column("pattern", "Recommended pattern"),
    data_table.column("kind", "Pallet"),
    data_table.column("per_pallet", "Per pallet", searchable: false),
  ]
  live table = data_table.table(@lines, line => line.id, @columns, default_sort: "name")

  <title>"Cartons"</title>
  <header>
    <hgroup><h1>"Cartons"</h1><p>"Choose a carton to see how to stack it."</p></hgroup>
    <a class="button primary" href="/cartons/new"><Icon name={icons.plus}/>"Record a carton"</a>
  </header>
  if @tower_limits is none or @all_kinds.is_empty() {
    <p class="alert warning">
      <span>
        "A supervisor has to enter "
        <a href="/tower">"the tower's limits and a kind of pallet"</a>
        " before any pattern can be added."
      </span>
    </p>
  }
  <DataTable table={@table} label="Cartons" empty="No cartons have been recorded yet.">
    view filters() {
      <select aria-label="Kind of pallet" value={edit @kind}>
        <option value="">"Best on any pallet"</option>
        for it in @all_kinds if not it.is_retired or it.id == @kind {
          <option value="{it.id}">{figures.kind_name(it)}</option>
        }
      </select>
    }
    view cell(line, field) {
      match field {
        "name" => <a class="row-link" href={carton_address(line.id, @kind_in_use)}>
          <strong><Typed text={line.name}/></strong>
        </a>
        "code" => <Typed text={line.code}/>
        "kind" => <Typed text={line.kind}/>
        "grams" => "{kg(line.grams)}"
        "pattern" => if @listed.get(line.index) is some(listed) {
          <PatternCell listed={listed} text={line.pattern}/>
        }
        else => "{@table.cell_text(line, field)}"
      }
    }
  </DataTable>
}

fn carton_address(id: Str, kind_id: Int?) -> Href {
  if kind_id is some(kind) { "/cartons/{id}?kind={kind}" } else { "/cartons/{id}" }
}

view PatternCell(listed: ListedCarton, text: Str) {
  if listed.recommended is some(best) {
    <div class="pattern">
      <LayerDrawing
        rows={best.rows}
        carton={listed.carton.details.measurements}
        pallet={best.kind.measurements}
      />
      <div><Typed text={text}/> " " <small class="muted">{figures.breakdown(best.fit)}</small></div>
    </div>
  } else {
    <span class="badge" class.warning={listed.carton.pattern_count > 0}>{text}</span>
  }
}
