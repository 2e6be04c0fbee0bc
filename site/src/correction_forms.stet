// The dialogs in which people correct a job's count, or a run's grind.
import editing { Draft }
import ../../src/corrections
import ../../src/history { PastRun }
import ../../src/listing { Listed, ListedJob }
import ./agreements
import ./layout { Field, FormButtons, FormDialog }
import ./typed_mm { GrindField }

pub view RecountDialog(cutter_id: Str, job: ListedJob, on.close) {
  var draft = Draft.of(job.gears)

  <FormDialog title="Correct {job.operator}'s count" on.close={on.close()}>
    <form
      edits={edit @draft}
      key={job.id}
      on.submit={
        await Server.corrections.recount(cutter_id, job.id, form)
        on.close()
      }
    >
      <Field label="Gears cut" inputmode="numeric" value={edit @draft} required/>
      <FormButtons accept="Save" on.cancel={on.close()}/>
    </form>
  </FormDialog>
}

pub view CorrectionDialog(cutter: Listed, run: PastRun, on.close) {
  var draft = Draft.of(run.grinding)

  <FormDialog title="Correct run {run.ordinal}" on.close={on.close()}>
    <form
      edits={edit @draft}
      key={run.id}
      on.submit={
        agreement = agreements.for_correction(cutter, run.grinding.ground, @draft.ground.value())
        if not await agreements.is_confirmed(cutter, agreement) { return }
        await Server.corrections.correct_run(cutter.id, run.id, form, agreed: agreement)
        on.close()
      }
    >
      <p class="muted">
        "The thickness and the estimate follow. The log keeps the old figures. To change its gears, correct one of its jobs."
      </p>
      <GrindField label="Ground off (mm)" ground={edit @draft.ground}/>
      <label>
        <input type="checkbox" checked={edit @draft.was_damaged}/>
        "Damaged, not just worn"
      </label>
      <FormButtons accept="Save" on.cancel={on.close()}/>
    </form>
  </FormDialog>
}
