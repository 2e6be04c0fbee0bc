// The jobs on the edge of a cutter that's in the cabinet, or out with someone else.
import calls { Seen }
import widgets/dialog
import widgets/toasts
import ../../src/listing { Listed, ListedRun }
import ../../src/toolroom { SeenEdge }
import ./jobs { EdgeJobs }
import ./parts { CardHeading }
import ./words

pub view EdgeCard(cutter: Listed, run: ListedRun, may_call_in: Bool) {
  live decision = calls.deciding_on(SeenEdge { id: cutter.id, run_id: run.id, gears: run.gears })

  <article class="card cutter-card edge-card" aria-label={cutter.number}>
    <div>
      <CardHeading cutter={cutter}/>
      <EdgeJobs cutter={cutter}/>
    </div>
    if may_call_in and cutter.can_be_called_in {
      <button
        aria-label="Call in {cutter.number}"
        on.click={@asking_about = CallIn { number: cutter.number, seen: @decision.seen }}
      >
        "Call in to sharpen"
      </button>
    }
  </article>
}

// `seen` is the edge as it was at the press, so the answer is about the gears that were asked
// about.
data CallIn { number: Text, seen: Seen<SeenEdge> }

var asking_about: CallIn? = none

// A question that the button's handler asked would vanish with its card, if the cutter were taken.
task ask_first {
  run while @asking_about is some(chosen)

  is_sure = await dialog.confirm(
    "Call in {chosen.number}?",
    detail: "It has {words.gears(chosen.seen.value.gears)} on its edge. Only a sharpening returns it to the cabinet.",
    accept: "Call it in",
    is_destructive: true,
  )
  if is_sure { call_in(chosen) }
  @asking_about = none
}

action call_in(chosen: CallIn) {
  overlap if running

  await Server.toolroom.call_in(chosen.seen)
  toasts.show("{chosen.number} is waiting to be sharpened.", kind: :success)
}
