// The form in which the toolroom records a grind.
import widgets/dialog
import widgets/toasts
import ../../share/measures { Grind, Mm }
import ../../src/listing { Listed, ListedRun }
import ../../src/toolroom
import ./layout { Field }
import ./words

pub view SharpeningForm(cutter: Listed, run: ListedRun) {
  var typed: Mm? = none

  fn record(ground: Grind, was_damaged: Bool) {
    left = cutter.thickness - ground
    if not await may_leave(cutter.number, left, cutter.minimum) { return }
    await Server.toolroom.sharpen(cutter.id, run.id, ground, was_damaged)
    toasts.show("{cutter.number} is now {words.mm(left)} thick.", kind: :success)
  }

  <form class="inline-form" on.submit={await record(form)}>
    <Field
      label="Ground off (mm)"
      aria-label="Ground off {cutter.number} (mm)"
      name="ground"
      inputmode="decimal"
      autocomplete="off"
      required
      value={edit @typed}
    />
    <Outcome cutter={cutter} ground={@typed}/>
    <div class="row">
      <label>
        <input type="checkbox" name="was_damaged" aria-label="{cutter.number} was damaged"/>
        "Damaged, not just worn"
      </label>
      <button class="primary" aria-label="Record sharpening {cutter.number}">
        "Record sharpening"
      </button>
    </div>
  </form>
}

// A slipped decimal point would write off a costly cutter, so that takes a second press. A change
// that leaves no metal at all is for the server to refuse.
pub fn may_leave(number: Str, left: Mm, minimum: Mm) -> Bool {
  if left >= minimum or left <= 0 { return true }
  await dialog.confirm(
    "This wears {number} out",
    detail: "It leaves {words.mm(left)}, and the minimum is {words.mm(minimum)}. Nobody will be able to take it.",
    accept: "Record it",
    is_destructive: true,
  )
}

// How thick the cutter is, or will be after the grind that has been typed.
view Outcome(cutter: Listed, ground: Mm?) {
  <output class="outcome">
    if ground is some(amount) and 0 < amount < cutter.thickness {
      left = cutter.thickness - amount
      <strong class.danger={left < cutter.minimum}>"Leaves {words.mm(left)}"</strong>
    } else {
      <strong>"Now {words.mm(cutter.thickness)}"</strong>
    }
    <small class="muted">" Minimum {words.mm(cutter.minimum)}"</small>
  </output>
}
