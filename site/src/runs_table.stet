// A cutter's past runs, newest first.
import locale
import extra/data_table { column }
import ../../src/history { PastRun }
import ./words

pub view RunsTable(runs: List<PastRun>) {
  live columns = [
    column("ordinal", "Run"),
    column("sharpened_at", "Sharpened"),
    column("operator", "Operator"),
    column("gears", "Gears"),
    column("ground", "Ground off"),
    column("microns_per_gear", "Per gear"),
    column("thickness", "Thickness after"),
    column("note", "Note", sortable: false, cell_class: "wrap"),
  ]
  live table = data_table.table(runs, it => it.id, @columns, default_sort: "-ordinal")

  <data_table.Table table={@table} label="Runs" empty="It hasn't been sharpened yet." class="runs">
    view cell(run, field) {
      match field {
        "sharpened_at" => <span data-tip="By {run.grinder}">
          {locale.moment_date(run.sharpened_at)}
        </span>
        "ground" => "{words.mm(run.ground)}"
        "microns_per_gear" => "{run.microns_per_gear.map(it => words.microns(it)) else "–"}"
        "thickness" => "{words.mm(run.thickness)}"
        "note" => <span class="note">
          if run.was_damaged { <span class="badge danger">"Damaged"</span> " " }
          {run.note}
        </span>
        else => "{@table.cell_text(run, field)}"
      }
    }
  </data_table.Table>
  if @table.page_count > 1 { <data_table.Footer table={@table}/> }
}
