// A cutter that has been handed in, with what this person may do about it. If it was then
// scrapped, its count can still be corrected.
import ../../src/listing { Listed, OpenRun }
import ./correction_forms { RecountDialog }
import ./parts { CardHeading }
import ./sharpening_form { SharpeningForm }
import ./words

pub view WaitingCard(cutter: Listed, run: OpenRun, may_sharpen: Bool) {
  var is_recounting = false

  gears = run.gears else return
  is_scrapped = cutter.status is :scrapped

  <article class="card cutter-card" aria-label={cutter.number}>
    <div>
      <CardHeading cutter={cutter}/>
      <p class="run">
        "{run.operator} cut "
        <strong>{words.gears(gears)}</strong>
        if not run.note.is_blank() { ": " <q>{run.note}</q> }
      </p>
      if cutter.sharpenings_left == 0 and not is_scrapped {
        <p class="advice warning">"A usual grind would leave it below its minimum."</p>
      }
      if run.may_change {
        <button
          class="link"
          aria-label="Correct the count for {cutter.number}"
          on.click={@is_recounting = true}
        >
          "Correct the count"
        </button>
      }
    </div>
    if is_scrapped {
      <p class="muted">"It was scrapped after this run, without being sharpened."</p>
    } else if may_sharpen {
      <SharpeningForm cutter={cutter} run={run}/>
    } else {
      <p class="muted">"Nobody can take it until the toolroom has sharpened it."</p>
    }
  </article>
  if @is_recounting {
    <RecountDialog
      cutter_id={cutter.id}
      run_id={run.id}
      gears={gears}
      on.close={@is_recounting = false}
    />
  }
}
