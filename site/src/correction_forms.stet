// The dialogs in which people correct a job's count, or a run's grind.
import editing { Draft }
import ../../share/measures { Grind }
import ../../src/corrections
import ../../src/history { PastRun }
import ../../src/listing { Listed, ListedJob }
import ../../src/wearing_out { Agreement }
import ./layout { Field, FormButtons, FormDialog }
import ./sharpening_form { agrees, question_for }
import ./typed_mm { GrindField }

pub view RecountDialog(cutter_id: Str, job: ListedJob, on.close) {
  var draft = Draft.of(job.gears)

  <FormDialog title="Correct {job.operator}'s count" on.close={on.close()}>
    <form
      edits={edit @draft}
      key={job.id}
      on.submit={
        await Server.corrections.recount(cutter_id, job.id, form)
        on.close()
      }
    >
      <Field label="Gears cut" inputmode="numeric" value={edit @draft} required/>
      <FormButtons accept="Save" on.cancel={on.close()}/>
    </form>
  </FormDialog>
}

pub view CorrectionDialog(cutter: Listed, run: PastRun, on.close) {
  var draft = Draft.of(run.grinding)

  <FormDialog title="Correct run {run.ordinal}" on.close={on.close()}>
    <form
      edits={edit @draft}
      key={run.id}
      on.submit={
        question = question_for_correction(cutter, run, @draft.ground.value())
        if not await agrees(cutter.number, question) { return }
        await Server.corrections.correct_run(cutter.id, run.id, form, agreed: question)
        on.close()
      }
    >
      <p class="muted">
        "The thickness and the estimate follow. The log keeps the old figures. To change its gears, correct one of its jobs."
      </p>
      <GrindField label="Ground off (mm)" ground={edit @draft.ground}/>
      <label>
        <input type="checkbox" checked={edit @draft.was_damaged}/>
        "Damaged, not just worn"
      </label>
      <FormButtons accept="Save" on.cancel={on.close()}/>
    </form>
  </FormDialog>
}

// There's only a question if the new grind would wear the cutter out, and it isn't already.
fn question_for_correction(cutter: Listed, run: PastRun, typed: Grind?) -> Agreement? {
  ground = try typed
  if cutter.thickness < cutter.minimum { return none }
  question_for(cutter.thickness + run.grinding.ground - ground, cutter.minimum)
}
