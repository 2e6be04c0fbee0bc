// A chart's axis, which runs between round numbers.

pub type Axis { first: F64, step: F64, steps: Int }

// The most gaps that an axis has between its ticks, give or take one at each end.
const usual_steps = 5.0

// An axis that has room for `low` and `high`, and whose ticks are at least `least_step` apart.
pub fn covering(low: F64, high: F64, least_step: F64) -> Axis {
  step = round_step(max((high - low) / usual_steps, least_step))
  first = (low / step).floor() * step
  Axis { first, step, steps: ((high - first) / step).ceil().to_int_clamped(1, 10) }
}

// The least of 1, 2 or 5 times a power of ten that's at least `rough`.
fn round_step(rough: F64) -> F64 {
  power = F64(10).pow(rough.log10().floor())
  multiple = [1.0, 2.0, 5.0].first_where(it => it * power >= rough) else 10.0
  multiple * power
}

pub fn Axis.ticks(self) -> List<F64> { List.filled_by(@steps + 1, i => @first + F64(i) * @step) }

// How far across the chart `value` is, as a percentage.
pub fn Axis.across(self, value: F64) -> F64 {
  (1000.0 * (value - @first) / (@step * F64(@steps))).round() / 10.0
}

// The same from the top, for an axis that points up.
pub fn Axis.down(self, value: F64) -> F64 { (1000.0 - 10.0 * @across(value)).round() / 10.0 }

expect covering(62.0, 178.0, 1.0).ticks() == [50.0, 100.0, 150.0, 200.0]
expect covering(0.0, 2.0, 1.0).ticks() == [0.0, 1.0, 2.0]
expect covering(7.0, 7.0, 1.0).ticks() == [7.0, 8.0]
expect covering(0.0, 100.0, 1.0).down(30.0) == 70.0

test "an axis has room for both of its ends" (low: u32, length: u32) {
  (from, to) = (F64(low) / 1000.0, (F64(low) + F64(length)) / 1000.0)
  axis = covering(from, to, 0.001)
  expect 0.0 <= axis.across(from) <= axis.across(to) <= 100.0
}
