// How long each type of cutter will last, with those that run out first at the top.
import extra/data_table { Query, column }
import ../../src/stock { Supply }
import ./layout { Shell }
import ./words

// A type that lasts fewer weeks than this is flagged, since a new cutter takes weeks to arrive.
const order_within_weeks = 8
const full_bar_weeks = 26

view StockScreen() at "/stock" in Shell {
  live supplies = await Server.stock.by_type()
  live columns = [
    column("name", "Type", cell_class: "type-name"),
    column("in_service", "In service"),
    column("ready", "Ready now"),
    column("gears_left", "Gears left"),
    column("gears_per_week", "Gears a week"),
    column("weeks_left", "Lasts about"),
  ]
  live table = data_table.table(@supplies, it => it.name, @columns, default_sort: "weeks_left")

  <title>"Stock · Sharpenings Left"</title>
  <header>
    <hgroup>
      <h1>"What runs out first?"</h1>
      <p>
        "Each type's gears left, at the pace of its last twelve weeks. It takes two weeks of use to set a pace."
      </p>
    </hgroup>
  </header>
  <data_table.Table
    table={@table}
    label="Types of cutter"
    empty="No cutter has been registered yet."
  >
    view cell(supply, field) {
      match field {
        "name" => <a
          class="row-link"
          href="/?filter={Query {}.with_filter("type_name", supply.name, true).filter}"
        >
          {supply.name}
        </a>
        "gears_left" => <strong>{words.count(supply.gears_left)}</strong>
        "gears_per_week" => "{words.count(supply.gears_per_week)}"
        "weeks_left" => <Outlook supply={supply}/>
        else => "{@table.cell_text(supply, field)}"
      }
    }
  </data_table.Table>
  if @table.page_count > 1 { <data_table.Footer table={@table}/> }
}

view Outlook(supply: Supply) {
  <span class="outlook">
    if supply.gears_per_week == 0 and supply.weeks_left is none {
      <span class="muted">"Not in use"</span>
    } else if supply.gears_left == 0 {
      <span class="badge danger">"None left"</span>
    } else if supply.weeks_left is some(weeks) {
      if weeks < order_within_weeks { <span class="badge warning">"Order soon"</span> " " }
      if weeks == 0 { "Under a week" } else { "{weeks.with_noun("week", "weeks")}" }
      <span class="meter" class.low={weeks < order_within_weeks} aria-hidden="true">
        <span style.width="{min(weeks, full_bar_weeks) * 100 / full_bar_weeks}%"></span>
      </span>
    } else {
      <span class="muted">"Too soon to say"</span>
    }
  </span>
}
