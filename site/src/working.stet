// The sums behind a cutter's estimate, so that anyone can check them.
import ../../src/life { Life, Working }
import ../../src/listing { Listed }
import ./words

pub view Explanation(cutter: Listed, life: Life) {
  match life {
    :estimated(working) => <Steps cutter={cutter} working={working}/>
    :finished if cutter.status is :scrapped => <p class="alert">
      "It has been scrapped, so it counts for no more gears."
    </p>
    :finished => <p class="alert danger">
      "It's {words.mm(cutter.minimum - cutter.thickness)} below its minimum, so it counts for no more gears."
    </p>
    :unknown => <p class="empty">
      "There's no estimate until a cutter of this type has been sharpened after an ordinary run."
    </p>
  }
}

view Steps(cutter: Listed, working: Working) {
  (history, left) = (working.history, working.sharpenings_left)
  on_edge = cutter.edge?.gears else 0

  // An edge that has cut nothing is just one more run, and a part of one gets a step of its own.
  (is_fresh, is_part_used) = (working.has_edge and on_edge == 0, working.has_edge and on_edge > 0)
  runs_left = if is_fresh { left + 1 } else { left }
  whose = if working.is_borrowed { "its type's" } else { "its own" }
  source = "{whose} {history.runs.with_noun("ordinary run", "ordinary runs")}"
  grind = words.mm(history.ground.div(max(history.runs, 1), :half_up))

  <ol class="working">
    <li>
      <strong>"{words.mm(cutter.thickness - cutter.minimum)} to spare"</strong>
      <small>
        " {words.mm(cutter.thickness)} now, less the minimum of {words.mm(cutter.minimum)}"
      </small>
    </li>
    <li>
      <strong>{left.with_noun("sharpening", "sharpenings")}</strong>
      <small>" at about {grind} each, rounded down"</small>
    </li>
    <li>
      <strong>{runs_left.with_noun("run", "runs")}</strong>
      <small>
        " one after each sharpening"
        if is_fresh { ", and one on the edge it has now" }
      </small>
    </li>
    if is_part_used {
      <li>
        <strong>"{words.gears(working.edge_left)} from the edge it has now"</strong>
        <small>
          " an average run of {working.gears_per_run.with_commas()}, less the {on_edge.with_commas()} on it"
          if on_edge > working.gears_per_run { ", but never less than zero" }
        </small>
      </li>
    }
    <li>
      <strong>{words.gears(working.gears_left)}</strong>
      <small>
        " at {words.gears(working.gears_per_run)} a run"
        if is_part_used { ", plus the {working.edge_left.with_commas()} from its edge" }
      </small>
    </li>
  </ol>
  <p class="muted">
    "The averages come from {source}."
    if working.is_borrowed { " It goes by its own once it has three." }
  </p>
}
