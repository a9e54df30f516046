// A recovery period: the days on which the greens are bumpy. The day of the work is the first.
import time { Date }

pub type StartDate = Date where 2000 <= it.year <= 2999, "Check the year of this date."
pub type RecoveryDays = Int where 1 <= it <= 42, "Allow from 1 to 42 days."

pub data Period { start: StartDate, days: RecoveryDays }

pub fn Period.covers(self, day: Date) -> Bool {
  0 <= day.day_number() - @start.day_number() < @days
}

pub fn Period.last_day(self) -> Date { @after(@days - 1) }

pub fn Period.first_smooth_day(self) -> Date { @after(@days) }

fn Period.after(self, days: Int) -> Date {
  @start.plus_days(days) else panic("a start date is far from the calendar's end")
}

// Whether a day is spoiled by none of the dates on offer, by only some, or by all of them.
pub type Outlook = safe | at_risk | bumpy

pub fn outlook(periods: [Period], day: Date) -> Outlook {
  if not periods.any(period => period.covers(day)) { return :safe }
  if periods.all(period => period.covers(day)) { :bumpy } else { :at_risk }
}

// The days that points can go on, in order.
pub fn days_at_risk(periods: [Period]) -> List<Date> {
  days_covered(periods).filter(day => outlook(periods, day) is :at_risk)
}

// Gives each day once, in order.
pub fn days_covered(periods: [Period]) -> List<Date> {
  var days = List<Date>()
  for day in periods.flat_map(period => period.start.through(period.last_day())).sorted() {
    if days.last() != day { days.push(day) }
  }

  days
}
