// Small pieces that several screens draw.
import widgets/relative_time { RelativeTime }
import ../../src/cutter { Status }
import ../../src/listing { Listed }
import ../../src/trend { Verdict }
import ./words

table tone(status: Status) -> Literal {
  :ready    => "success"
  :out      => "primary"
  :waiting  => "warning"
  :worn_out => "danger"
  :scrapped => "muted"
}

// One entry in a `<dl class="totals">`.
pub view Figure(label: Str, value: Str, remark: Str = "", ...div) {
  <div ...>
    <dt>{label}</dt>
    <dd class="figure">{value}</dd>
    if not remark.is_empty() { <dd>{remark}</dd> }
  </div>
}

// Where a cutter is, and who has it or what's on its edge.
pub view StatusBadge(cutter: Listed) {
  <span class="where">
    <span class="badge {tone(cutter.status)}">{words.status(cutter.status)}</span>
    if cutter.status is :ready and cutter.edge is some(run) and run.gears > 0 {
      " " <span class="badge">"Part used: {words.gears(run.gears)}"</span>
    }
    if cutter.loan is some(loan) {
      <small class="muted">" with {loan.operator}"</small>
    }
  </span>
}

// The top of a card about a cutter, with when it was taken or began to wait.
pub view CardHeading(cutter: Listed) {
  <hgroup>
    <h3><a href="/cutters/{cutter.id}">{cutter.number}</a></h3>
    <p class="muted">
      {cutter.type_name}
      if cutter.loan is some(loan) {
        " · taken " <RelativeTime at={loan.since} is_past={true}/>
      }
      if cutter.wait is some(wait) {
        if wait.was_called_in { " · called in " } else { " · handed in " } <RelativeTime
          at={wait.since}
          is_past={true}
        />
      }
    </p>
  </hgroup>
}

// A cutter with this many sharpenings left, or fewer, is shown as running low.
const low_sharpenings = 2

fn is_low(cutter: Listed) -> Bool {
  cutter.sharpenings_left is some(left) and left <= low_sharpenings
}

// The meter's color isn't warning enough, since a tablet hides it and an empty one has none.
pub view SharpeningsLeft(cutter: Listed) {
  <span>
    if is_low(cutter) and cutter.status is :ready | :out | :waiting {
      <span class="badge warning">"Low"</span> " "
    }
    <span class="sharpenings-left">{words.count(cutter.sharpenings_left)}</span>
  </span>
}

// How much of the metal between its starting and minimum thickness a cutter still has.
pub view MetalMeter(cutter: Listed) {
  spare = (cutter.thickness - cutter.minimum).units
  percent = if spare <= 0 { 0 } else { spare * 100 / (cutter.starting - cutter.minimum).units }

  <span
    class="meter"
    class.low={is_low(cutter)}
    role="img"
    aria-label="{percent}% of its spare metal is left"
  >
    <span style.width="{percent}%"></span>
  </span>
}

pub view GearsLeft(cutter: Listed) {
  match cutter.gears_left {
    none => <span class="gears-left muted">"No history"</span>
    some(gears) if cutter.is_borrowed => <span
      class="gears-left"
      data-tip="Estimated from its type's runs, until it has three of its own"
    >
      "≈ {gears.with_commas()}"
    </span>
    some(gears) => <strong class="gears-left">{gears.with_commas()}</strong>
  }
}

pub view VerdictBadge(verdict: Verdict) {
  match verdict {
    :too_few => <span class="badge">"Too soon to say"</span>
    :costs_more(it) => <span class="badge warning">"Long runs cost {it.percent}% more"</span>
    :costs_less(it) => <span class="badge success">"Long runs cost {it.percent}% less"</span>
    :same(_) => <span class="badge">"Long runs cost no more"</span>
  }
}
