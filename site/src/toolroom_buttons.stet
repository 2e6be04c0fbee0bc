// What the toolroom can do to a cutter from its screen.
import calls
import icons { Icon }
import ../../src/history { History }
import ../../src/scrapping
import ./details_forms { DetailsDialog }
import ./layout { Field, FormButtons, FormDialog }

pub view ToolroomButtons(record: History) {
  live cutter = record.cutter
  live decision = calls.deciding_on(record.version)
  var is_editing = false
  var is_scrapping = false

  <button class="ghost" on.click={@is_editing = true}><Icon name={icons.pencil}/>"Edit"</button>
  if @cutter.status is :scrapped {
    <button on.click={await Server.scrapping.restore(@decision.seen)}>"Return to service"</button>
  } else if @cutter.status is not :out {
    <button class="ghost" on.click={@is_scrapping = true}>
      <Icon name={icons.trash_2}/>"Scrap"
    </button>
  }
  if @is_editing {
    <DetailsDialog cutter={@cutter} details={record.details} on.close={@is_editing = false}/>
  }
  if @is_scrapping {
    <FormDialog title="Scrap {@cutter.number}" on.close={@is_scrapping = false}>
      <form
        on.submit={
          await Server.scrapping.scrap(@decision.seen, form)
          @is_scrapping = false
        }
      >
        <p class="muted">
          "Nobody will be able to take it, and it will count for no gears. Its history stays, and this can be undone."
        </p>
        <Field label="Reason" name="reason" placeholder="Worn out, cracked, lost…" required/>
        <FormButtons accept="Scrap it" on.cancel={@is_scrapping = false}/>
      </form>
    </FormDialog>
  }
}
