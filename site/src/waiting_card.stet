// A cutter that has been handed in or called in, with what this person may do about it. If it was
// then scrapped, its counts can still be corrected.
import ../../src/listing { Listed, ListedRun }
import ./jobs { EdgeJobs }
import ./parts { CardHeading }
import ./sharpening_form { SharpeningForm }

pub view WaitingCard(cutter: Listed, run: ListedRun, may_sharpen: Bool) {
  is_scrapped = cutter.status is :scrapped

  <article class="card cutter-card" aria-label={cutter.number}>
    <div>
      <CardHeading cutter={cutter}/>
      <EdgeJobs cutter={cutter}/>
      if cutter.sharpenings_left == 0 and not is_scrapped {
        <p class="advice warning">"A usual grind would leave it below its minimum."</p>
      }
    </div>
    if is_scrapped {
      <p class="muted">"It was scrapped after this run, without being sharpened."</p>
    } else if may_sharpen {
      <SharpeningForm cutter={cutter} run={run}/>
    } else {
      <p class="muted">"Nobody can take it until the toolroom has sharpened it."</p>
    }
  </article>
}
