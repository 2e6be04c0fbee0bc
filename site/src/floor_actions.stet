// Taking a cutter, handing it in, swapping it and putting it back.
import router
import widgets/dialog
import widgets/toasts
import ../../share/measures { Gears }
import ../../src/cutter { Note }
import ../../src/floor
import ../../src/listing { Listed, ListedLoan }
import ../../src/wear
import ./jobs { EdgeJobs }
import ./layout { Field }
import ./parts { CardHeading }
import ./words

// This draws nothing unless the cutter is ready.
pub view TakeButton(cutter: Listed, ...button) {
  if cutter.status is :ready {
    <button
      aria-label="Take {cutter.number}"
      on.click={
        await Server.floor.take_out(cutter.id)
        toasts.show("You have {cutter.number}.", kind: :success)
      }
      ...
    >
      "Take"
    </button>
  }
}

pub view HeldCard(cutter: Listed) {
  live cheapest = Server.wear.cheapest_runs(cutter.type_name)

  <article class="card cutter-card" aria-label={cutter.number}>
    <div>
      <CardHeading cutter={cutter}/>
      <EdgeJobs cutter={cutter}/>
      if cutter.thickness < cutter.minimum {
        <p class="advice danger">"It's below its minimum thickness. Stop, and hand it in."</p>
      } else if @cheapest is some(some(band)) {
        <p class="advice">
          "Runs of " <strong>{words.lengths(band)}</strong> " cost the least metal."
          " That includes the gears already on the edge."
        </p>
      }
    </div>
    if cutter.loan is some(loan) {
      <HandInForm key={loan.job_id} cutter={cutter} loan={loan}/>
    }
  </article>
}

// Which of the form's buttons was pressed.
type Ending = hand_in | swap | still_sharp

pub view HandInForm(cutter: Listed, loan: ListedLoan) {
  fn end_job(gears: Gears, note: Note, ending: Ending = :hand_in) {
    match ending {
      :hand_in => {
        await Server.floor.hand_in(cutter.id, loan.job_id, gears, note)
        toasts.show("{cutter.number} is with the toolroom.", kind: :success)
      }
      :swap => await swap(cutter, loan, gears, note)
      :still_sharp => {
        if not await may_stay_sharp(cutter, gears) { return }
        await Server.floor.put_back_sharp(cutter.id, loan.job_id, gears, note)
        toasts.show("{cutter.number} is back in the cabinet.", kind: :success)
      }
    }
  }

  fn put_back() {
    is_sure = await dialog.confirm(
      "Put {cutter.number} back unused?",
      detail: "It goes back to the cabinet as it was. If it has cut any gears since it was taken, enter them instead.",
      accept: "Put it back",
    )
    if is_sure { await Server.floor.put_back(cutter.id, loan.job_id) }
  }

  <form class="inline-form hand-in" on.submit={await end_job(form)}>
    <Field
      label="Gears cut"
      aria-label="Gears cut with {cutter.number}"
      name="gears"
      inputmode="numeric"
      autocomplete="off"
      required
    />
    <Field
      label="Note (optional)"
      aria-label="Note on {cutter.number}"
      name="note"
      placeholder="Chipped tooth…"
      autocomplete="off"
    />
    <div class="row">
      // Enter presses the first of these.
      <button class="primary" name="ending" value="hand_in" aria-label="Hand in {cutter.number}">
        "Hand in"
      </button>
      if loan.is_mine {
        <button name="ending" value="swap" aria-label="Swap for another {cutter.number}">
          "Swap for another"
        </button>
      }
      <button name="ending" value="still_sharp" aria-label="Put back still sharp {cutter.number}">
        "Put back still sharp"
      </button>
      <button
        type="button"
        class="ghost"
        aria-label="Put back {cutter.number}"
        on.click={await put_back()}
      >
        "Put back unused"
      </button>
    </div>
  </form>
}

fn swap(dull: Listed, loan: ListedLoan, gears: Gears, note: Note) {
  handed_in = "{dull.number} is with the toolroom."
  match await Server.floor.swap(dull.id, loan.job_id, gears, note) {
    none => toasts.show("{handed_in} No other cutter of that type is ready.", kind: :warning)
    some(next) => {
      toasts.show("Fetch {next.number}. {handed_in}", kind: :success)

      // A cutter's own screen has no place for another's card.
      if router.segments() == ["cutters", dull.id] { router.push("/cutters/{next.id}") }
    }
  }
}

// An edge that has cut an average run is probably dull, so putting it back takes a second press. A
// count of nothing, or of more than a run may have, is for the server to refuse.
fn may_stay_sharp(cutter: Listed, gears: Gears) -> Bool {
  average = cutter.average_run else return true
  on_edge = Int(gears) + (cutter.edge?.gears else 0)
  if on_edge < average or gears == 0 or Gears.of(on_edge) is none { return true }
  await dialog.confirm(
    "Is {cutter.number} still sharp?",
    detail: "Its edge would have {words.gears(on_edge)} on it, and an average run is {words.gears(average)}.",
    accept: "Put it back",
  )
}
