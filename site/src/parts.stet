// Small pieces that several screens draw.
import widgets/relative_time { RelativeTime }
import ../../src/cutter { Status }
import ../../src/listing { Listed }
import ./words

table tone(status: Status) -> Literal {
  :ready    => "success"
  :out      => "primary"
  :waiting  => "warning"
  :worn_out => "danger"
}

// Where a cutter is, and who has it.
pub view StatusBadge(cutter: Listed) {
  <span class="where">
    <span class="badge {tone(cutter.status)}">{words.status(cutter.status)}</span>
    if cutter.status is :out and cutter.run is some(run) {
      <small class="muted">" with {run.operator}"</small>
    }
  </span>
}

// The top of a card about a cutter that's out or waiting.
pub view CardHeading(cutter: Listed) {
  <hgroup>
    <h3>{cutter.number}</h3>
    <p class="muted">
      {cutter.type_name}
      if cutter.run is some(run) {
        if cutter.status is :out { " · taken " } else { " · handed in " }
        <RelativeTime at={run.since} is_past={true}/>
      }
    </p>
  </hgroup>
}
