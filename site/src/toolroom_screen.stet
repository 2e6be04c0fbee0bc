// The toolroom's bench: the cutters that are waiting, those that are out, and those to call in.
import ../../src/cabinet
import ../../src/listing { Listed, ListedLoan }
import ./edge_card { EdgeCard }
import ./floor_actions { HandInForm }
import ./jobs { EdgeJobs }
import ./layout { Shell }
import ./parts { CardHeading }
import ./waiting_card { WaitingCard }

view ToolroomScreen() at "/toolroom" in Shell {
  live bench = await Server.cabinet.bench()

  <title>"Toolroom · Sharpenings Left"</title>
  <header>
    <hgroup>
      <h1>"To sharpen"</h1>
      <p>"The cutter that has waited longest comes first."</p>
    </hgroup>
  </header>
  if @bench.waiting.is_empty() { <p class="empty">"Nothing is waiting to be sharpened."</p> }
  <div class="cards waiting">
    for cutter in @bench.waiting {
      if cutter.edge is some(run) {
        <WaitingCard key={run.id} cutter={cutter} run={run} may_sharpen={true}/>
      }
    }
  </div>
  <section>
    <h2>"Out on the floor"</h2>
    if @bench.out.is_empty() { <p class="empty">"No cutter is out."</p> }
    <div class="cards out">
      for cutter in @bench.out {
        if cutter.loan is some(loan) {
          <OutCard key={loan.job_id} cutter={cutter} loan={loan}/>
        }
      }
    </div>
  </section>
  <section>
    <h2>"Part used, in the cabinet"</h2>
    if @bench.part_used.is_empty() {
      <p class="empty">"No cutter in the cabinet is part used."</p>
    }
    <div class="cards part-used">
      for cutter in @bench.part_used {
        if cutter.edge is some(run) {
          <EdgeCard cutter={cutter} run={run} may_call_in={true}/>
        }
      }
    </div>
  </section>
}

view OutCard(cutter: Listed, loan: ListedLoan) {
  <article class="card cutter-card" aria-label={cutter.number}>
    <div>
      <CardHeading cutter={cutter}/>
      <EdgeJobs cutter={cutter}/>
    </div>
    <details>
      <summary>"Hand in for {loan.operator}"</summary>
      <HandInForm cutter={cutter} loan={loan}/>
    </details>
  </article>
}
