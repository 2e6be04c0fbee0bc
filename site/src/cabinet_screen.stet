// The first screen, which lists every cutter.
import icons { Icon }
import ../../src/account
import ../../src/cabinet
import ./cutter_table { CutterTable }
import ./details_forms { RegisterDialog }
import ./floor_actions { HeldCard }
import ./layout { Shell }

view CabinetScreen() at "/" in Shell {
  live me = await Server.account.me()
  live stock = await Server.cabinet.list()
  live held = @stock.cutters.filter(it => it.status is :out and it.run?.is_mine == true)
  var is_registering = false

  <title>"Cabinet · Sharpenings Left"</title>
  <header>
    <h1>"Cabinet"</h1>
    if @me.is_toolroom {
      <button on.click={@is_registering = true}>
        <Icon name={icons.plus}/>"Register a cutter"
      </button>
    }
  </header>
  if not @held.is_empty() {
    <section aria-label="With you">
      <h2>"With you"</h2>
      <div class="cards">
        for cutter in @held { <HeldCard cutter={cutter}/> }
      </div>
    </section>
  }
  if @stock.cutters.is_empty() {
    <p class="empty">
      "The cabinet is empty. Cutters appear here once the toolroom registers them."
    </p>
  } else {
    <CutterTable cutters={@stock.cutters}/>
  }
  if @is_registering { <RegisterDialog on.close={@is_registering = false}/> }
}
