// The jobs on the edge of a cutter that's in the cabinet, or out with someone else.
import calls
import widgets/toasts
import ../../src/listing { Listed, ListedRun }
import ../../src/toolroom { SeenEdge }
import ./jobs { EdgeJobs }
import ./parts { CardHeading }

pub view EdgeCard(cutter: Listed, run: ListedRun, may_call_in: Bool) {
  live decision = calls.deciding_on(SeenEdge { id: cutter.id, run_id: run.id, gears: run.gears })

  <article class="card cutter-card edge-card" aria-label={cutter.number}>
    <div>
      <CardHeading cutter={cutter}/>
      <EdgeJobs cutter={cutter}/>
    </div>
    if may_call_in and cutter.can_be_called_in {
      <button
        aria-label="Call in {cutter.number}"
        on.click={
          await Server.toolroom.call_in(@decision.seen)
          toasts.show("{cutter.number} is waiting to be sharpened.", kind: :success)
        }
      >
        "Call in to sharpen"
      </button>
    }
  </article>
}
