// The toolroom's form for a cutter's number, type and thicknesses.
import editing { Draft }
import widgets/toasts
import ../../src/cutter { Details }
import ../../src/register
import ./layout { Field, FormButtons, FormDialog }

pub view RegisterDialog(on.close) {
  var draft = Draft<Details>.blank()

  <FormDialog title="New cutter" on.close={on.close()}>
    <form
      edits={edit @draft}
      key={1}
      on.submit={
        _ = await Server.register.add(form)
        toasts.show("{@draft.number.text().trim()} is in the cabinet.", kind: :success)
        form.reset()
        on.close()
      }
    >
      <DetailsFields details={edit @draft}/>
      <FormButtons accept="Register" on.cancel={on.close()}/>
    </form>
  </FormDialog>
}

view DetailsFields(edit details: Draft<Details>) {
  <Field label="Number" hint="As it's etched on the cutter." value={edit @details.number} required/>
  <Field
    label="Type"
    hint="Cutters that do the same job share a type, such as “Hob m2.5”."
    value={edit @details.type_name}
    required
  />
  <div class="pair">
    <Field
      label="Starting thickness (mm)"
      hint="Measured when it's registered."
      inputmode="decimal"
      value={edit @details.starting_thickness}
      required
    />
    <Field
      label="Minimum thickness (mm)"
      hint="Any thinner, and it's worn out."
      inputmode="decimal"
      value={edit @details.minimum_thickness}
      required
    />
  </div>
}
