// The jobs on a cutter's edge, or in one of its past runs.
import icons { Icon }
import ../../src/listing { Listed, ListedJob }
import ./correction_forms { RecountDialog }
import ./words

// This draws nothing if every job has been sharpened.
pub view EdgeJobs(cutter: Listed) {
  if cutter.edge is some(run) {
    <p class="edge">
      <strong>{words.gears(run.gears)}</strong>
      " on its edge, in {run.jobs.size.with_noun("job", "jobs")}"
    </p>
    <JobList cutter_id={cutter.id} jobs={run.jobs} of="on {cutter.number}"/>
  }
}

// `of` tells its buttons from those of the other lists on the screen.
pub view JobList(cutter_id: Str, jobs: List<ListedJob>, of: Str) {
  var correcting_id: Text? = none

  <ol class="jobs">
    for i, job in jobs {
      <li>
        <span class="job">
          "{job.operator} cut "
          <strong>{words.gears(job.gears)}</strong>
          if not job.note.is_blank() { ": " <q>{job.note}</q> }
        </span>
        if job.may_correct {
          <button
            class="ghost icon small"
            aria-label="Correct job {i + 1} {of}"
            data-tip="Correct this count"
            on.click={@correcting_id = job.id}
          >
            <Icon name={icons.pencil}/>
          </button>
        }
      </li>
    }
  </ol>
  if jobs.first_where(it => it.id == @correcting_id) is some(job) {
    <RecountDialog cutter_id={cutter_id} job={job} on.close={@correcting_id = none}/>
  }
}
