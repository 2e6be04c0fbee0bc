// The first screen, which lists every cutter.
import icons { Icon }
import extra/data_table { Query }
import ../../src/account
import ../../src/cabinet { Cabinet }
import ../../src/cutter { Status }
import ./cutter_table { CutterTable }
import ./details_forms { RegisterDialog }
import ./floor_actions { HeldCard }
import ./layout { Shell }
import ./parts { Figure }
import ./words

// The table's search, filters and order are in the address, so Back returns to the same rows.
view CabinetScreen(
  edit search: Text = "",
  edit filter: Text = "",
  edit sort: Text = "",
  edit page: Int = 1,
  edit page_size: Int = 50,
) at "/" in Shell {
  live me = await Server.account.me()
  live cabinet = await Server.cabinet.list()
  live held = @cabinet.cutters.filter(it => it.loan?.is_mine == true)
  live query = Query {
    search: @search,
    filter: @filter,
    sort: @sort,
    page: @page,
    page_size: @page_size,
  }

  var is_registering = false

  <title>"Cabinet · Sharpenings Left"</title>
  <header>
    <h1>"Cabinet"</h1>
    if @me.is_toolroom {
      <button on.click={@is_registering = true}>
        <Icon name={icons.plus}/>"Register a cutter"
      </button>
    }
  </header>
  if not @cabinet.cutters.is_empty() { <Totals cabinet={@cabinet}/> }
  if not @held.is_empty() {
    <section aria-label="With you">
      <h2>"With you"</h2>
      <div class="cards">
        for cutter in @held { <HeldCard cutter={cutter}/> }
      </div>
    </section>
  }
  if @cabinet.cutters.is_empty() {
    <p class="empty">
      "The cabinet is empty. Cutters appear here once the toolroom registers them."
    </p>
  } else {
    <section>
      <h2>"All cutters"</h2>
      <CutterTable
        cutters={@cabinet.cutters}
        query={@query}
        on.query={(@search, @filter, @sort, @page, @page_size) = value.parts()}
      />
    </section>
  }
  if @is_registering { <RegisterDialog on.close={@is_registering = false}/> }
}

view Totals(cabinet: Cabinet) {
  left_out = "Leaves out {cabinet.unestimated.with_noun("cutter", "cutters")} with no history"

  <dl class="totals">
    <Figure
      label="Gears left in the cabinet"
      value={cabinet.gears_left.with_commas()}
      remark={if cabinet.unestimated > 0 { left_out } else { "" }}
      class="headline"
    />
    for status in [Status.ready, Status.out, Status.waiting, Status.worn_out] {
      <Figure
        label={words.status(status)}
        value="{cabinet.cutters.count(it => it.status == status)}"
      />
    }
  </dl>
}
