// Dates and counts, written as a club notice would have them.
import locale
import time { Date }
import ../../share/period { Period }
import ../../share/plan { Plan }
import ../../share/terms { TieRule }

// As in "Monday 5 April 2027".
pub fn full_date(day: Date) -> Text { "{long_date(day)} {day.year}" }

// As in "Monday 5 April".
pub fn long_date(day: Date) -> Text {
  "{locale.weekday_name(day.weekday())} {day.day} {locale.month_name(day.month)}"
}

// As in "Mon 5 Apr".
pub fn short_date(day: Date) -> Text {
  "{locale.weekday_name(day.weekday(), short: true)} {day_and_month(day)}"
}

// As in "5 Apr".
pub fn day_and_month(day: Date) -> Text { "{day.day} {locale.month_name(day.month, short: true)}" }

// As in "5 Apr – 14 Apr".
pub fn span(period: Period) -> Text {
  if period.days == 1 { return day_and_month(period.start) }
  "{day_and_month(period.start)} – {day_and_month(period.last_day())}"
}

// As in "Monday 5 April 2027, with 10 days of recovery".
pub fn start_and_length(period: Period) -> Text {
  "{full_date(period.start)}, with {days(period.days)} of recovery"
}

pub fn plan_in_full(plan: Plan) -> Text {
  :aerate(period) = plan else return "The work is called off"
  "Aeration on {start_and_length(period)}"
}

// The day on the reader's own clock.
pub fn day_of(at: Moment) -> Date { locale.local_date(at) else time.date(at) }

// As in "Monday 1 March 2027 at 6:00 PM".
pub fn moment(at: Moment) -> Text { "{full_date(day_of(at))} at {locale.moment_time(at)}" }

pub fn points(count: Int) -> Text { count.with_noun("point", "points") }
pub fn days(count: Int) -> Text { count.with_noun("day", "days") }

pub table tie_rule(rule: TieRule) -> Str {
  :earliest => "The earliest date wins"
  :latest   => "The latest date wins"
}

// The dates on offer are lettered from A, earliest first.
pub fn letter(position: Int) -> Text { "{Char(u8(Int('A') + position))}" }
