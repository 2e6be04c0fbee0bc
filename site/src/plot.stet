// The frame of a chart. Everything in it is placed by percentages, so it fits any width while its
// text and dots keep their size.
import locale
import ./axis { Axis }

// `label` describes the chart to someone who can't see it.
pub view Plot(
  label: Str,
  x: Axis,
  y: Axis,
  x_title: Str,
  y_title: Str,
  y_tick: view(F64) = view(tick) { {locale.number(tick)} },
  children: view(),
) {
  <div class="plot">
    <small class="muted">{y_title}</small>
    <svg role="img" aria-label={label}>
      for i, tick in y.ticks() key i {
        <line class="grid" x1="0" x2="100%" y1="{y.down(tick)}%" y2="{y.down(tick)}%"/>
        <text class="y-tick" x="-8" y="{y.down(tick)}%">y_tick(tick)</text>
      }
      for i, tick in x.ticks() key i {
        <text class="x-tick" x="{x.across(tick)}%" y="100%" dy="20">{locale.number(tick)}</text>
      }
      children()
    </svg>
    <small class="muted x-title">{x_title}</small>
  </div>
}
