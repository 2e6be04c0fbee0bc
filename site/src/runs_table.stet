// A cutter's past runs, newest first.
import icons { Icon }
import locale
import extra/data_table { column }
import ../../src/history { PastRun }
import ../../src/listing { Listed }
import ./correction_forms { CorrectionDialog }
import ./jobs { JobList }
import ./words

pub view RunsTable(cutter: Listed, runs: List<PastRun>, may_correct: Bool) {
  var correcting_id: Text? = none
  live columns = [
    column("ordinal", "Run"),
    column("sharpened_at", "Sharpened"),
    column("operators", "Jobs", cell_class: "wrap"),
    column("gears", "Gears"),
    column("grinding.ground", "Ground off"),
    column("microns_per_gear", "Per gear"),
    column("thickness", "Thickness after"),
    data_table.actions_column("Correct"),
  ]
  live table = data_table.table(runs, it => it.id, @columns, default_sort: "-ordinal")

  <data_table.Table table={@table} label="Runs" empty="It hasn't been sharpened yet." class="runs">
    view cell(run, field) {
      match field {
        "sharpened_at" => <span data-tip="By {run.grinder}">
          {locale.moment_date(run.sharpened_at)}
        </span>
        "operators" => <JobList cutter_id={cutter.id} jobs={run.jobs} of="of run {run.ordinal}"/>
        "grinding.ground" => <span class="ground">
          if run.grinding.was_damaged { <span class="badge danger">"Damaged"</span> " " }
          {words.mm(run.grinding.ground)}
        </span>
        "microns_per_gear" => "{run.microns_per_gear.map(it => words.microns(it)) else "–"}"
        "thickness" => "{words.mm(run.thickness)}"
        "actions" => if may_correct {
          <button
            class="ghost icon small"
            aria-label="Correct run {run.ordinal}"
            data-tip="Correct this grind"
            on.click={@correcting_id = run.id}
          >
            <Icon name={icons.pencil}/>
          </button>
        }
        else => "{@table.cell_text(run, field)}"
      }
    }
  </data_table.Table>
  if @table.page_count > 1 { <data_table.Footer table={@table}/> }
  if runs.first_where(it => it.id == @correcting_id) is some(run) {
    <CorrectionDialog cutter={cutter} run={run} on.close={@correcting_id = none}/>
  }
}
