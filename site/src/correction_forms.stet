// The dialogs in which people correct a job's count, or a run's grind.
import editing { Draft }
import ../../src/corrections
import ../../src/history { PastRun }
import ../../src/listing { Listed, ListedJob }
import ./layout { Field, FormButtons, FormDialog }
import ./sharpening_form { may_leave }

pub view RecountDialog(cutter_id: Str, job: ListedJob, on.close) {
  var draft = Draft.of(job.gears)

  <FormDialog title="Correct {job.operator}'s count" on.close={on.close()}>
    <form
      edits={edit @draft}
      key={job.id}
      on.submit={
        await Server.corrections.recount(cutter_id, job.id, form)
        on.close()
      }
    >
      <Field label="Gears cut" inputmode="numeric" value={edit @draft} required/>
      <FormButtons accept="Save" on.cancel={on.close()}/>
    </form>
  </FormDialog>
}

pub view CorrectionDialog(cutter: Listed, run: PastRun, on.close) {
  var draft = Draft.of(run.grinding)

  <FormDialog title="Correct run {run.ordinal}" on.close={on.close()}>
    <form
      edits={edit @draft}
      key={run.id}
      on.submit={
        if @draft.ground.value() is some(ground) and cutter.thickness >= cutter.minimum {
          left = cutter.thickness + run.grinding.ground - ground
          if not await may_leave(cutter.number, left, cutter.minimum) { return }
        }

        await Server.corrections.correct_run(cutter.id, run.id, form)
        on.close()
      }
    >
      <p class="muted">
        "The thickness and the estimate follow. The log keeps the old figures. To change its gears, correct one of its jobs."
      </p>
      <Field label="Ground off (mm)" inputmode="decimal" value={edit @draft.ground} required/>
      <label>
        <input type="checkbox" checked={edit @draft.was_damaged}/>
        "Damaged, not just worn"
      </label>
      <FormButtons accept="Save" on.cancel={on.close()}/>
    </form>
  </FormDialog>
}
