// The toolroom's form for a cutter's number, type and thicknesses.
import editing { Draft }
import text_search
import widgets/combobox { Combobox }
import widgets/toasts
import ../../src/cutter { Details, TypeName }
import ../../src/listing { Listed }
import ../../src/register
import ./agreements
import ./layout { Field, FormButtons, FormDialog }
import ./typed_mm { ThicknessField }

pub view RegisterDialog(on.close) {
  var draft = Draft<Details>.blank()

  <FormDialog title="New cutter" on.close={on.close()}>
    <form
      edits={edit @draft}
      key={1}
      on.submit={
        _ = await Server.register.add(form)
        toasts.show("{@draft.number.text().trim()} is in the cabinet.", kind: :success)
        form.reset()
        on.close()
      }
    >
      <DetailsFields details={edit @draft}/>
      <FormButtons accept="Register" on.cancel={on.close()}/>
    </form>
  </FormDialog>
}

pub view DetailsDialog(cutter: Listed, details: Details, on.close) {
  var draft = Draft.of(details)

  <FormDialog title="Edit {details.number}" on.close={on.close()}>
    <form
      edits={edit @draft}
      key={cutter.id}
      on.submit={
        agreement = agreements.for_edit(cutter, @draft.value())
        if not await agreements.is_confirmed(cutter, agreement) { return }
        await Server.register.update(cutter.id, form, agreed: agreement)
        on.close()
      }
    >
      <DetailsFields details={edit @draft}/>
      <FormButtons accept="Save" on.cancel={on.close()}/>
    </form>
  </FormDialog>
}

view DetailsFields(edit details: Draft<Details>) {
  <Field label="Number" hint="As it's etched on the cutter." value={edit @details.number} required/>
  <TypeField name={edit @details.type_name}/>
  <div class="pair">
    <ThicknessField
      label="Starting thickness (mm)"
      hint="Measured when it's registered."
      thickness={edit @details.starting_thickness}
    />
    <ThicknessField
      label="Minimum thickness (mm)"
      hint="Any thinner, and it's worn out."
      thickness={edit @details.minimum_thickness}
    />
  </div>
}

// This suggests the types that are in use, and takes a new one too.
view TypeField(edit name: Draft<TypeName>) {
  live known = Server.register.type_names()
  live matches = (@known else []).filter(it => text_search.contains(it, @name.text()))

  <div class="field">
    <label>
      "Type"
      <Combobox
        text={@name.text()}
        options={@matches}
        no_options=""
        form-part={edit @name}
        on.input={editing.enter(edit @name, value)}
        on.pick={editing.enter(edit @name, value)}
      >
        view row(type_name) { {type_name} }
      </Combobox>
    </label>
    <small class="muted">"Cutters that do the same job share a type, such as “Hob m2.5”."</small>
  </div>
}
