// Reading what a screen shows.
import test_tabs { BrowserTab, css }

// On a cutter's screen: gears left, sharpenings left, thickness, minimum and gears cut.
pub fn figures(tab: BrowserTab) -> Text { tab.texts(css(".totals .figure")).join(" | ") }

pub fn on_card(tab: BrowserTab) -> List<Text> { tab.texts(css(".cutter-card :is(.edge, .job)")) }

// Where each of a chart's circles of this class is, as percentages across and down.
pub fn dots(tab: BrowserTab, class: Str) -> List<Text> {
  List.filled_by(tab.count(css("circle.{class}")), i => {
    dot = css("circle:nth-child({i + 1} of .{class})")
    "{tab.attribute(dot, "cx") else "?"} {tab.attribute(dot, "cy") else "?"}"
  })
}
