// The kinds of pallet, which everyone can read and a supervisor can change.
import fields
import icons { Icon }
import extra/data_table
import ../../share/measures { kg, mm }
import ../../share/stacking { TowerLimits }
import ../../src/kinds { ShownKind }
import ./decisions
import ./looks { looks_at }
import ./typed { Typed }

// The table sorts by these fields.
data Line { id: Int, name: Text, size: Text, grams: Int, room: Text, status: Text }

Line is fields.Fields

fn line_for(kind: ShownKind, tower_limits: TowerLimits?) -> Line {
  pallet = kind.details.measurements
  room = tower_limits.map(it => {
    "{mm(it.max_height - pallet.height)} and {kg(it.max_weight.units - pallet.grams())}"
  })

  Line {
    id: kind.id,
    name: kind.details.name,
    size: pallet.size_text(),
    grams: pallet.grams(),
    room: room else "",
    status: if kind.is_retired { "Retired" } else { "In use" },
  }
}

pub view KindsTable(all: List<ShownKind>, tower_limits: TowerLimits?, is_supervisor: Bool) {
  live looks = looks_at(all, kind => "{kind.id}")
  live lines = all.map(kind => line_for(kind, tower_limits))
  live columns = [
    data_table.column("name", "Kind"),
    data_table.column("size", "Size", sortable: false),
    data_table.column("grams", "Weight"),
    data_table.column("room", "Leaves for cartons", sortable: false),
    data_table.column("status", "Status"),
    data_table.actions_column("Changes", width: 220),
  ]
  live table = data_table.table(@lines, line => "{line.id}", @columns)

  <section>
    <header>
      <h2>"Kinds of pallet"</h2>
      if is_supervisor {
        <a class="button" href="/tower/kinds/new"><Icon name={icons.plus}/>"Add a kind"</a>
      }
    </header>
    <data_table.Table
      table={@table}
      label="Kinds of pallet"
      empty="A supervisor has to add a kind of pallet before any pattern can be added."
    >
      view cell(line, field) {
        match field {
          "name" => <strong><Typed text={line.name}/></strong>
          "grams" => "{kg(line.grams)}"
          "actions" => if is_supervisor and all.first_where(it => it.id == line.id) is some(kind) {
            <Actions kind={kind} looks={@looks}/>
          }
          else => "{@table.cell_text(line, field)}"
        }
      }
    </data_table.Table>
    if @table.page_count > 1 { <data_table.Footer table={@table}/> }
  </section>
}

view Actions(kind: ShownKind, looks: looks_at<ShownKind>) {
  live name = kind.details.name

  <div class="row">
    <a class="button small" href="/tower/kinds/{kind.id}/correct" aria-label="Correct {@name}">
      "Correct"
    </a>
    if kind.is_retired {
      <button
        class="small"
        aria-label="Bring back {@name}"
        on.click={await decisions.about_kind(looks, kind, :bring_back)}
      >
        "Bring back"
      </button>
    } else {
      <a class="button small" href="/tower/kinds/{kind.id}/retire" aria-label="Retire {@name}">
        "Retire"
      </a>
    }
  </div>
}
