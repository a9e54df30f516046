// What the greenkeeper posts: the dates on offer, and how the ballot between them is run.
import time
import ./period { Outlook, Period, RecoveryDays, StartDate, outlook }

pub const max_starts = 6

// A credit lapses when the next ballot is counted, so members need time to spend it.
pub const least_voting_hours = 48

// A form shows the message that follows each `where`.
pub type Title = Text
  where not it.is_blank() and it.char_count() <= 80, "Enter a title of up to 80 characters."

pub type Note = Text where it.char_count() <= 600, "Keep the note to 600 characters."

pub type StartDates = List<StartDate>
  where 2 <= it.size <= max_starts and are_different(it), "Offer from 2 to 6 different dates."

fn are_different(dates: [StartDate]) -> Bool {
  dates.all(date => dates.count(other => other == date) == 1)
}

// Which date wins when several are equally cheap.
pub type TieRule = earliest | latest

pub data Terms {
  title: Title,
  note: Note,
  starts: StartDates,
  recovery_days: RecoveryDays,
  closes_at: Moment,
  tie_rule: TieRule,
}

pub fn Terms.period(self, start: StartDate) -> Period { Period { start, days: @recovery_days } }

// Gives the earliest first.
pub fn Terms.periods(self) -> List<Period> { @starts.sorted().map(start => @period(start)) }

pub fn Terms.outlook(self, day: time.Date) -> Outlook {
  claim (result is :safe) == not @has_in_a_recovery(day)
  claim (result is :bumpy) == @has_in_every_recovery(day)

  outlook(@starts.map(start => @period(start)), day)
}

// The same rules, written without the helpers that the code uses.
pub spec fn Terms.has_in_a_recovery(self, day: time.Date) -> Bool {
  any start in @starts {
    start.day_number() <= day.day_number() < start.day_number() + @recovery_days
  }
}

pub spec fn Terms.has_in_every_recovery(self, day: time.Date) -> Bool {
  every start in @starts {
    start.day_number() <= day.day_number() < start.day_number() + @recovery_days
  }
}

pub type UtcOffset = time.Seconds where -14h <= it <= 14h

// Says why voting can't open on these terms now, or none if it can.
pub fn Terms.obstacle_to_opening(self, now: Moment, utc_offset: Duration) -> Text? {
  claim (result is none)
    == (@closes_at - now >= 48h
      and every start in @starts { time.date(@closes_at + utc_offset) < start })

  if @closes_at - now < 1h * least_voting_hours {
    return "Voting can only open if its closing time is at least {least_voting_hours} hours away. Choose a later one."
  }

  closing_day = time.date(@closes_at + utc_offset)
  if @starts.any(start => start <= closing_day) {
    return "Voting has to close before the first start date."
  }

  none
}
