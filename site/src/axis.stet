// The scale of a chart's vertical axis.

// It runs from 0 to `top`, with a line at every `step`.
pub data Axis { step: Int, top: Int }

const most_steps = 5

// Returns an axis with round steps, such as 20 or 500, that has room for `largest`.
pub fn Axis.reaching(largest: Int) -> Axis {
  var power = 1
  loop {
    for step in [power, 2 * power, 5 * power] {
      if step * most_steps >= largest {
        return Axis { step, top: max(1, largest.ceil_div(step)) * step }
      }
    }

    power *= 10
  }
}

pub fn Axis.ticks(self) -> List<Int> { List.filled_by(@top / @step + 1, i => i * @step) }

// How far up the axis `value` is, as a percentage.
pub fn Axis.percent(self, value: Int) -> F64 { (F64(value) * 10_000.0 / F64(@top)).round() / 100.0 }

expect Axis.reaching(0).ticks() == [0, 1]
expect Axis.reaching(100).ticks() == [0, 20, 40, 60, 80, 100]
expect Axis.reaching(101).ticks() == [0, 50, 100, 150]
expect Axis.reaching(99_999).top == 100_000
expect Axis.reaching(130).percent(100) == 66.67
