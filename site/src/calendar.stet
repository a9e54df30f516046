// The weeks that a ballot is about, with a bar under the days of each recovery period.
import locale
import time { Date }
import ../../share/period { Period, days_covered }
import ./words

// `periods` are earliest first, and `day` draws each day that one of them covers.
pub view Calendar(periods: List<Period>, day: view(Date) = PlainDay) {
  live mondays = mondays_of(periods)

  <div class="calendar">
    <div class="week names" aria-hidden="true">
      for weekday in 1..=7 { <span>{locale.weekday_name(weekday, short: true)}</span> }
    </div>
    for i, monday in @mondays key monday.day_number() {
      skipped = if i == 0 { 0 } else { time.days_between(@mondays[i - 1], monday) / 7 - 1 }
      if skipped > 0 {
        <p class="gap">
          "{skipped.with_noun("week", "weeks")} of smooth greens, whichever date wins"
        </p>
      }
      <Week monday={monday} periods={periods} day={day}/>
    }
  </div>
}

view Week(monday: Date, periods: List<Period>, day: view(Date)) {
  live dates = List.filled_by(7, i => Date.from_day_number(monday.day_number() + i))

  <div class="week">
    for date in @dates key date.day_number() {
      if periods.any(period => period.covers(date)) {
        <div class="day at-risk">day(date)</div>
      } else {
        <div class="day safe"><PlainDay date={date}/></div>
      }
    }
    for position, period in periods key position {
      first = @dates.find_where(date => period.covers(date)) else continue
      length = @dates.count(date => period.covers(date))
      <div
        class="bar date-{position} from-{first + 1} to-{first + length}"
        class.begins={@dates.has(period.start)}
        class.ends={@dates.has(period.last_day())}
      >
        <b>{words.letter(position)}</b>
        if length >= 3 { " {words.span(period)}" }
      </div>
    }
  </div>
}

view PlainDay(date: Date) { <span class="date">{words.day_and_month(date)}</span> }

// Weeks that no period touches are left out, so dates that are months apart still fit on a page.
fn mondays_of(periods: [Period]) -> List<Date> {
  var mondays = List<Date>()
  for day in days_covered(periods) {
    if mondays.last() != day.monday() { mondays.push(day.monday()) }
  }

  mondays
}
