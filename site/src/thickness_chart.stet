// A cutter's thickness after each sharpening, and the sharpenings that it's expected to have.
import ../../src/history { History }
import ../../src/life { Working }
import ./axis { Axis }
import ./plot { Plot }
import ./words

// Any more expected sharpenings than this would be a smear of dots, so only their line is drawn.
const most_dots = 40

pub view ThicknessChart(record: History) {
  (cutter, done) = (record.cutter, record.runs.size)
  x = axis.covering(0.0, F64(done + (cutter.sharpenings_left else 0)), 1.0)

  // The room below the minimum keeps its line off the bottom of the chart.
  lowest = F64(min(cutter.minimum, cutter.thickness))
  y = axis.covering(lowest - 0.05 * (F64(cutter.starting) - lowest), F64(cutter.starting), 0.01)
  floor = y.down(F64(cutter.minimum))
  thicknesses = [cutter.starting].list() + record.runs.map(run => run.thickness)

  <Plot
    label="Thickness has gone from {words.mm(cutter.starting)} to {words.mm(cutter.thickness)}"
    x={x}
    y={y}
    x_title="Sharpenings"
    y_title="Thickness (mm)"
  >
    // A thickness has no thousands separator.
    view y_tick(mm) { "{(mm * 1000.0).round() / 1000.0}" }
    <rect class="too-thin" x="0" y="{floor}%" width="100%" height="{100.0 - floor}%"/>
    <line class="minimum" x1="0" x2="100%" y1="{floor}%" y2="{floor}%"/>
    <text class="minimum" x="8" y="{floor}%" dy="-6">"Minimum {words.mm(cutter.minimum)}"</text>
    if record.life is :estimated(working) {
      <Expected x={x} y={y} done={done} thickness={F64(cutter.thickness)} working={working}/>
    }
    for i, thickness in thicknesses key i {
      (left, top) = (x.across(F64(i)), y.down(F64(thickness)))
      if thicknesses.get(i + 1) is some(next) {
        <line
          class="trace"
          x1="{left}%"
          y1="{top}%"
          x2="{x.across(F64(i + 1))}%"
          y2="{y.down(F64(next))}%"
        />
      }
      <circle class="dot measured" cx="{left}%" cy="{top}%" r="4.5" data-tip={words.mm(thickness)}/>
    }
  </Plot>
  <ul class="legend">
    <li><span class="key"></span>"Recorded"</li>
    <li><span class="key hollow"></span>"Expected"</li>
  </ul>
}

view Expected(x: Axis, y: Axis, done: Int, thickness: F64, working: Working) {
  count = working.sharpenings_left
  grind = F64(working.history.ground) / F64(working.history.runs)

  <line
    class="trace expected"
    x1="{x.across(F64(done))}%"
    y1="{y.down(thickness)}%"
    x2="{x.across(F64(done + count))}%"
    y2="{y.down(thickness - grind * F64(count))}%"
  />
  if count <= most_dots {
    for step in 1..=count {
      <circle
        class="dot hollow"
        cx="{x.across(F64(done + step))}%"
        cy="{y.down(thickness - grind * F64(step))}%"
        r="4"
      />
    }
  }
}
