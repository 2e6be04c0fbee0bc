// Reading what a screen shows, and filling in its forms.
import test_tabs { BrowserTab, css }

// On a cutter's screen: gears left, sharpenings left, thickness, minimum and gears cut.
pub fn figures(tab: BrowserTab) -> Text { tab.texts(css(".totals .figure")).join(" | ") }

pub fn on_card(tab: BrowserTab) -> List<Text> { tab.texts(css(".cutter-card :is(.edge, .job)")) }

// Where each of a chart's circles of this class is, as percentages across and down.
pub fn dots(tab: BrowserTab, class: Str) -> List<Text> {
  List.filled_by(tab.count(css("circle.{class}")), i => {
    dot = css("circle:nth-child({i + 1} of .{class})")
    "{tab.attribute(dot, "cx") else "?"} {tab.attribute(dot, "cy") else "?"}"
  })
}

// From the cabinet.
pub fn register_by_form(
  tab: BrowserTab,
  number: Str,
  type_name: Str = "Hob m2",
  starting: Str = "12",
  minimum: Str = "10",
) {
  tab.click("Register a cutter")
  tab.type("Number", number)
  tab.type("Type", type_name)
  tab.type("Starting thickness (mm)", starting)
  tab.type("Minimum thickness (mm)", minimum)
  tab.click("Register")
}
