// A dot for each run, by its length and the metal that each of its gears cost.
import ../../src/wear { Chart }
import ./axis
import ./plot { Plot }
import ./words

pub view WearChart(chart: Chart) {
  // A run of one or two gears can cost a hundred times the usual, which would flatten the rest. So
  // a run that's far above every average doesn't set the scale, and sits along the top. So does
  // an average that it has raised off the scale.
  costs = chart.points.map(point => point.microns_per_gear)
  ceiling = chart.bands.map(band => 3.0 * band.microns_per_gear).max()
  highest = costs.filter(cost => cost <= (ceiling else cost)).max() else return
  gears = chart.points.map(point => F64(point.gears))
  x = axis.covering(gears.min() else 0.0, gears.max() else 0.0, 1.0)
  y = axis.covering(0.0, highest, 0.001)

  <Plot
    label="Metal per gear against the length of the run, for {chart.type_name}"
    x={x}
    y={y}
    x_title="Gears cut in the run"
    y_title="Metal ground off per gear (µm)"
  >
    for point in chart.points {
      <circle
        class="dot {if point.was_damaged { "damaged" } else { "counted" }}"
        cx="{x.across(F64(point.gears))}%"
        cy="{max(0.0, y.down(point.microns_per_gear))}%"
        r="5"
        data-tip="{point.number}: {words.gears(point.gears)}, at {words.microns(point.microns_per_gear)} each"
      />
    }
    // The lines go over the dots, which would hide them where runs are crowded.
    for band in chart.bands key band.shortest {
      (from, to) = (x.across(F64(band.shortest)), x.across(F64(band.longest)))
      level = max(0.0, y.down(band.microns_per_gear))
      <line class="band" x1="{from}%" x2="{to}%" y1="{level}%" y2="{level}%"/>
      // If the runs are all one length, the line has none. This keeps it wider than a dot.
      <rect
        class="band-middle"
        x="{(from + to) / 2.0}%"
        y="{level}%"
        width="24"
        height="5"
        rx="2.5"
      />
    }
  </Plot>
  <ul class="legend">
    <li><span class="key"></span>"One run"</li>
    <li><span class="key band"></span>"Average for runs of that length"</li>
    if chart.points.any(point => point.was_damaged) {
      <li><span class="key damaged"></span>"Damaged, so not counted"</li>
    }
    if costs.any(cost => y.down(cost) < 0.0) {
      <li>"Runs that are off the scale sit along the top"</li>
    }
    if chart.bands.any(band => y.down(band.microns_per_gear) < 0.0) {
      <li>"So does an average that's off the scale, whose figure is below"</li>
    }
  </ul>
}
