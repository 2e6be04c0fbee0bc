// Taking a cutter, handing it in and putting it back.
import widgets/dialog
import widgets/toasts
import ../../src/floor
import ../../src/listing { Listed, ListedLoan }
import ../../src/wear
import ./layout { Field }
import ./parts { CardHeading }
import ./words

// This draws nothing unless the cutter is ready.
pub view TakeButton(cutter: Listed, ...button) {
  if cutter.status is :ready {
    <button
      aria-label="Take {cutter.number}"
      on.click={
        await Server.floor.take_out(cutter.id)
        toasts.show("You have {cutter.number}.", kind: :success)
      }
      ...
    >
      "Take"
    </button>
  }
}

pub view HeldCard(cutter: Listed) {
  live cheapest = Server.wear.cheapest_runs(cutter.type_name)

  <article class="card cutter-card" aria-label={cutter.number}>
    <div>
      <CardHeading cutter={cutter}/>
      if cutter.thickness < cutter.minimum {
        <p class="advice danger">"It's below its minimum thickness. Stop, and hand it in."</p>
      } else if @cheapest is some(some(band)) {
        <p class="advice">
          "Runs of " <strong>{words.lengths(band)}</strong> " cost the least metal."
        </p>
      }
    </div>
    if cutter.loan is some(loan) {
      <HandInForm key={loan.job_id} cutter={cutter} loan={loan}/>
    }
  </article>
}

pub view HandInForm(cutter: Listed, loan: ListedLoan) {
  fn put_back() {
    is_sure = await dialog.confirm(
      "Put {cutter.number} back unused?",
      detail: "It goes back to the cabinet as a sharp cutter. If it has cut any gears, hand it in instead.",
      accept: "Put it back",
    )
    if is_sure { await Server.floor.put_back(cutter.id, loan.job_id) }
  }

  <form
    class="inline-form"
    on.submit={
      await Server.floor.hand_in(cutter.id, loan.job_id, form)
      toasts.show("{cutter.number} is with the toolroom.", kind: :success)
    }
  >
    <Field
      label="Gears cut"
      aria-label="Gears cut with {cutter.number}"
      name="gears"
      inputmode="numeric"
      autocomplete="off"
      required
    />
    <Field
      label="Note (optional)"
      aria-label="Note on {cutter.number}"
      name="note"
      placeholder="Chipped tooth…"
      autocomplete="off"
    />
    <div class="row">
      <button class="primary" aria-label="Hand in {cutter.number}">"Hand in"</button>
      <button
        type="button"
        class="ghost"
        aria-label="Put back {cutter.number}"
        on.click={await put_back()}
      >
        "Put back unused"
      </button>
    </div>
  </form>
}
