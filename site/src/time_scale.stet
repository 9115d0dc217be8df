// Where each day falls along a timeline.
import time { Date }
import ../../share/copies { Errand }

const least_days = 14
const most_ticks = 6

pub data TimeScale { first: Date, days: Int } where days > 0

// Covers the errands, with room after the last so that a copy that's kept can be seen to stay away.
pub fn TimeScale.covering(errands: [Errand]) -> TimeScale? {
  first = try errands.map(errand => errand.date).min()
  busy_days = try errands.map(errand => time.days_between(first, errand.last_day()) + 1).max()
  TimeScale { first, days: max(least_days, busy_days + busy_days.ceil_div(7)) }
}

// These two give a percentage of the timeline's width.
pub fn TimeScale.start_of(self, date: Date) -> F64 {
  100.0 * F64(time.days_between(@first, date)) / F64(@days)
}

pub fn TimeScale.end_of(self, date: Date) -> F64 { @start_of(date) + 100.0 / F64(@days) }

// The dates to label. They're whole weeks apart, and stop where a label would no longer fit.
pub fn TimeScale.ticks(self) -> List<Date> {
  step = @days.ceil_div(7 * most_ticks) * 7
  var dates = List<Date>()
  for n in 0..most_ticks {
    if @first.plus_days(n * step) is some(date) and @start_of(date) <= 85.0 { dates.push(date) }
  }

  dates
}
