// The cabinet's table, which people can search, sort and filter.
import extra/data_table { DataTable, FilterOption, Query, column }
import ../../src/cutter { Status }
import ../../src/listing { Listed }
import ./floor_actions { TakeButton }
import ./parts { GearsLeft, MetalMeter, SharpeningsLeft, StatusBadge }
import ./words

pub view CutterTable(cutters: List<Listed>, query: Query, on.query: Query) {
  var shows_scrapped = false
  live scrapped = cutters.count(it => it.status is :scrapped)
  live rows = cutters.filter(it => @shows_scrapped or it.status is not :scrapped)
  live statuses = Status.all
    .filter(it => @shows_scrapped or it is not :scrapped)
    .map(it => FilterOption { value: it.name, label: words.status(it) })
  live columns = [
    column("number", "Cutter", cell_class: "cutter-number"),
    column("type_name", "Type", filter: true, cell_class: "type-name"),
    column("status", "Status", options: @statuses, also_shows: ["loan.operator"]),
    column("thickness", "Thickness", searchable: false),
    column("sharpenings_left", "Sharpenings left", searchable: false),
    column("gears_left", "Gears left", searchable: false),
    data_table.actions_column("Take", width: 80),
  ]
  live table = data_table.table(@rows, it => it.id, @columns, query, on.query: on.query(value))

  <DataTable table={@table} label="Cutters" empty="Every cutter has been scrapped.">
    view filters() {
      if @scrapped > 0 {
        <label>
          <input type="checkbox" checked={edit @shows_scrapped}/>"Show {@scrapped} scrapped"
        </label>
      }
    }
    view cell(cutter, field) {
      match field {
        "number" => <a class="row-link" href="/cutters/{cutter.id}">{cutter.number}</a>
        "status" => <StatusBadge cutter={cutter}/>
        "actions" => <TakeButton cutter={cutter} class="small"/>
        "thickness" => <span class="gauge">
          <MetalMeter cutter={cutter}/>
          <span class="thickness">{words.mm(cutter.thickness)}</span>
        </span>
        "sharpenings_left" => <SharpeningsLeft cutter={cutter}/>
        "gears_left" => <GearsLeft cutter={cutter}/>
        else => "{@table.cell_text(cutter, field)}"
      }
    }
  </DataTable>
}
