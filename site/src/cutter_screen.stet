// One cutter: what's left of it, and how it got there.
import ../../src/account
import ../../src/history { History }
import ./cutter_log { CutterLog }
import ./edge_card { EdgeCard }
import ./floor_actions { HeldCard, TakeButton }
import ./layout { Shell }
import ./parts { Figure, StatusBadge }
import ./runs_table { RunsTable }
import ./thickness_chart { ThicknessChart }
import ./toolroom_buttons { ToolroomButtons }
import ./waiting_card { WaitingCard }
import ./words
import ./working { Explanation }

view CutterScreen(id: Text) at "/cutters/{id}" in Shell {
  live me = await Server.account.me()
  live record = await Server.history.of_cutter(id)
  live cutter = @record.cutter

  <title>"{@cutter.number} · Sharpenings Left"</title>
  <header>
    <hgroup>
      <h1>{@cutter.number}</h1>
      <p class="row">
        <a href="/wear?of={@cutter.type_name}" data-tip="See how this type wears">
          {@cutter.type_name}
        </a> <StatusBadge cutter={@cutter}/>
      </p>
    </hgroup>
    if @me.is_toolroom { <ToolroomButtons record={@record}/> }
    <TakeButton cutter={@cutter} class="primary"/>
  </header>
  <Totals record={@record}/>
  if @cutter.loan?.may_end == true {
    <HeldCard cutter={@cutter}/>
  } else if @cutter.wait is not none and @cutter.edge is some(run) {
    <WaitingCard key={run.id} cutter={@cutter} run={run} may_sharpen={@me.is_toolroom}/>
  } else if @cutter.edge is some(run) {
    <EdgeCard cutter={@cutter} run={run} may_call_in={@me.is_toolroom}/>
  }
  <div class="columns">
    <section class="wide">
      <h2>"Metal lost to sharpening"</h2>
      <ThicknessChart record={@record}/>
    </section>
    <section>
      <h2>"How the estimate is worked out"</h2>
      <Explanation cutter={@cutter} life={@record.life}/>
    </section>
  </div>
  <section>
    <h2>"Runs and sharpenings"</h2>
    <RunsTable cutter={@cutter} runs={@record.runs} may_correct={@me.is_toolroom}/>
  </section>
  <section>
    <h2>"Log"</h2>
    <CutterLog lines={@record.log}/>
  </section>
}

view Totals(record: History) {
  cutter = record.cutter

  <dl class="totals">
    <Figure label="Gears left" value={words.count(cutter.gears_left)} class="headline"/>
    <Figure label="Sharpenings left" value={words.count(cutter.sharpenings_left)}/>
    <Figure label="Thickness (mm)" value={words.decimal(cutter.thickness)}/>
    <Figure label="Minimum (mm)" value={words.decimal(cutter.minimum)}/>
    <Figure label="Gears cut" value={record.gears_cut.with_commas()}/>
  </dl>
}
