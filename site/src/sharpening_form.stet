// The form in which the toolroom records a grind.
import widgets/toasts
import ../../share/measures { Mm }
import ../../src/listing { Listed, ListedRun }
import ../../src/toolroom
import ./agreements
import ./typed_mm { MmField }
import ./words

pub view SharpeningForm(cutter: Listed, run: ListedRun) {
  var typed = ""

  fn record(ground: Text, was_damaged: Bool) {
    grind = typed_mm.grind_in("ground", ground)
    agreement = agreements.for_grind(cutter, grind)
    if not await agreements.is_confirmed(cutter, agreement) { return }
    left = await Server.toolroom.sharpen(cutter.id, run.id, grind, was_damaged, agreed: agreement)
    toasts.show("{cutter.number} is now {words.mm(left)} thick.", kind: :success)
  }

  <form class="inline-form" on.submit={await record(form)}>
    // A named field gets its text back after a reload. A `GrindField` edits a draft, and wouldn't.
    <MmField
      label="Ground off (mm)"
      aria-label="Ground off {cutter.number} (mm)"
      name="ground"
      autocomplete="off"
      value={edit @typed}
    />
    <Outcome cutter={cutter} ground={typed_mm.parse(@typed)}/>
    <div class="row">
      <label>
        <input type="checkbox" name="was_damaged" aria-label="{cutter.number} was damaged"/>
        "Damaged, not just worn"
      </label>
      <button class="primary" aria-label="Record sharpening {cutter.number}">
        "Record sharpening"
      </button>
    </div>
  </form>
}

// How thick the cutter is, or will be after the grind that has been typed.
view Outcome(cutter: Listed, ground: Mm?) {
  <output class="outcome">
    if ground is some(amount) and 0 < amount < cutter.thickness {
      left = cutter.thickness - amount
      <strong class.danger={left < cutter.minimum}>"Leaves {words.mm(left)}"</strong>
    } else {
      <strong>"Now {words.mm(cutter.thickness)}"</strong>
    }
    <small class="muted">" Minimum {words.mm(cutter.minimum)}"</small>
  </output>
}
