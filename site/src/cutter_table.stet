// The cabinet's table, which people can search, sort and filter.
import extra/data_table { DataTable, FilterOption, column }
import ../../src/cutter { Status }
import ../../src/listing { Listed }
import ./floor_actions { TakeButton }
import ./parts { StatusBadge }
import ./words

pub view CutterTable(cutters: List<Listed>) {
  live statuses = Status.all.map(it => FilterOption { value: it.name, label: words.status(it) })
  live columns = [
    column("number", "Cutter"),
    column("type_name", "Type", filter: true),
    column("status", "Status", options: @statuses, also_shows: ["run.operator"]),
    column("thickness", "Thickness", searchable: false),
    data_table.actions_column("Take", width: 80),
  ]
  live table = data_table.table(cutters, it => it.id, @columns)

  <DataTable table={@table} label="Cutters">
    view cell(cutter, field) {
      match field {
        "number" => <span class="row-link">{cutter.number}</span>
        "status" => <StatusBadge cutter={cutter}/>
        "actions" => <TakeButton cutter={cutter} class="small"/>
        "thickness" => "{words.mm(cutter.thickness)}"
        else => "{@table.cell_text(cutter, field)}"
      }
    }
  </DataTable>
}
