// The jobs on the edge of a cutter that's in the cabinet, or out with someone else.
import ../../src/listing { Listed }
import ./jobs { EdgeJobs }
import ./parts { CardHeading }

pub view EdgeCard(cutter: Listed) {
  <article class="card cutter-card" aria-label={cutter.number}>
    <div>
      <CardHeading cutter={cutter}/>
      <EdgeJobs cutter={cutter}/>
    </div>
  </article>
}
