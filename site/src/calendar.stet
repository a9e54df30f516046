// The weeks that a ballot is about, with a bar under the days of each recovery period.
import locale
import time { Date }
import ../../share/period { Period, days_covered, outlook }
import ./words

// `periods` are earliest first. `day` draws each day that only some of them cover, and `bumpy_day`
// each that they all do.
pub view Calendar(
  periods: List<Period>,
  day: view(Date) = PlainDay,
  bumpy_day: view(Date) = PlainDay,
) {
  live mondays = mondays_of(periods)
  live has_bumpy_days = days_covered(periods).any(date => outlook(periods, date) is :bumpy)

  <div class="calendar">
    if @has_bumpy_days {
      <p class="key">"Striped days are bumpy whichever date wins, so points can't go on them."</p>
    }
    <WeekdayNames/>
    for i, monday in @mondays key monday.day_number() {
      skipped = if i == 0 { 0 } else { time.days_between(@mondays[i - 1], monday) / 7 - 1 }
      if skipped > 0 {
        <p class="gap">
          "{skipped.with_noun("week", "weeks")} of smooth greens, whichever date wins"
        </p>
      }
      <Week monday={monday} periods={periods} day={day} bumpy_day={bumpy_day}/>
    }
  </div>
}

// One period by itself, with no rival dates.
pub view RecoveryCalendar(period: Period) {
  <div class="calendar">
    <WeekdayNames/>
    for monday in mondays_of([period]) key monday.day_number() {
      <div class="week">
        for date in week_from(monday) key date.day_number() {
          if period.covers(date) {
            <div class="day bumpy"><PlainDay date={date}/><small>"Bumpy"</small></div>
          } else {
            <div class="day safe"><PlainDay date={date}/></div>
          }
        }
      </div>
    }
  </div>
}

view WeekdayNames() {
  <div class="week names" aria-hidden="true">
    for weekday in 1..=7 { <span>{locale.weekday_name(weekday, short: true)}</span> }
  </div>
}

view Week(monday: Date, periods: List<Period>, day: view(Date), bumpy_day: view(Date)) {
  live dates = week_from(monday)

  <div class="week">
    for date in @dates key date.day_number() {
      match outlook(periods, date) {
        :safe => <div class="day safe"><PlainDay date={date}/></div>
        :at_risk => <div class="day at-risk">day(date)</div>
        :bumpy => <div class="day bumpy">
          bumpy_day(date)
          <small>"Bumpy" <span class="wide-only">" whichever wins"</span></small>
        </div>
      }
    }
    for position, period in periods key position {
      first = @dates.find_where(date => period.covers(date)) else continue
      length = @dates.count(date => period.covers(date))
      <div
        class="bar date-{position} from-{first + 1} to-{first + length}"
        class.begins={@dates.has(period.start)}
        class.ends={@dates.has(period.last_day())}
      >
        <b>{words.letter(position)}</b>
        if length >= 3 { " {words.span(period)}" }
      </div>
    }
  </div>
}

view PlainDay(date: Date) { <span class="date">{words.day_and_month(date)}</span> }

fn week_from(monday: Date) -> List<Date> {
  List.filled_by(7, i => Date.from_day_number(monday.day_number() + i))
}

// Weeks that no period touches are left out, so dates that are months apart still fit on a page.
fn mondays_of(periods: [Period]) -> List<Date> {
  var mondays = List<Date>()
  for day in days_covered(periods) {
    if mondays.last() != day.monday() { mondays.push(day.monday()) }
  }

  mondays
}
