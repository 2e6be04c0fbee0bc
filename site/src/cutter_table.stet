// The cabinet's table, which people can search, sort and filter.
import extra/data_table { DataTable, column }
import ../../src/cabinet { Listed }
import ./words

pub view CutterTable(cutters: List<Listed>) {
  live columns = [
    column("number", "Cutter"),
    column("type_name", "Type", filter: true),
    column("thickness", "Thickness", searchable: false),
  ]
  live table = data_table.table(cutters, it => it.id, @columns)

  <DataTable table={@table} label="Cutters">
    view cell(cutter, field) {
      match field {
        "number" => <span class="row-link">{cutter.number}</span>
        "thickness" => "{words.mm(cutter.thickness)}"
        else => "{@table.cell_text(cutter, field)}"
      }
    }
  </DataTable>
}
