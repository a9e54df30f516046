// What the letters about a ballot say. secrecy.stet proves that none of it depends on the papers,
// beyond naming the winner.
import time { Date }
import zone
import ../share/period { Period }
import ../share/plan { effect_on_credits }
import ./club
import ./state { Amendment, Ballot, State }

// What a letter is about. `outcome` is a result or an amendment.
pub type Occasion = opening | reminder | withdrawal | outcome

// All that a letter says about a ballot. `amendments` is how many the ballot has had.
pub data Bulletin {
  occasion: Occasion,
  amendments: Int,
  heading: Text,
  title: Text,
  text: Text,
  club_name: Text,
}

// ## Announcements

// What there is to announce, as the ballot now stands.
pub fn occasion_of(db: State, number: Int) -> Occasion {
  match db.ballots.get(number)?.stage {
    some(:open) => :opening
    some(:withdrawn(_)) => :withdrawal
    else => :outcome
  }
}

// Returns none for a ballot that has closed, until it's counted.
pub fn announcement(db: State, number: Int, now: Moment) -> Bulletin? {
  // Nobody is called to a vote that's over, and a withdrawal is never overtaken by a later ballot.
  claim (result?.occasion == :opening)
    == (db.ballots.row(number) is some(it) and it.stage is :open and now < it.terms.closes_at)
  claim (result?.occasion == :withdrawal) == (db.ballots.row(number)?.stage is some(:withdrawn(_)))

  ballot = try db.ballots.get(number)
  if ballot.stage is :open and now >= ballot.terms.closes_at { return none }

  amendments = db.amendments_to(number)
  (heading, text) = if amendments.last() is some((_, latest)) {
    amended_wording(latest)
  } else {
    wording(ballot)
  }

  Bulletin {
    occasion: occasion_of(db, number),
    amendments: amendments.size,
    heading,
    title: ballot.terms.title,
    text,
    club_name: club.name_of(db),
  }
}

fn wording(ballot: Ballot) -> (Text, Text) {
  match ballot.stage {
    :open => (
      "voting is open",
      "Put your points on the days that you most want smooth greens. Voting closes on {closing_time(ballot)}.",
    )
    :counted(count) => (
      "the result",
      "By ballot of the members, the greens will be aerated on {dates_of(ballot.terms.period(count.winning_date()))}.",
    )
    :withdrawn(reason) => ("ballot withdrawn", "This ballot has been withdrawn: {reason}")
  }
}

// The work may be in the past, so this doesn't say that it "will be" done.
fn amended_wording(amendment: Amendment) -> (Text, Text) {
  news: Text = match amendment.plan {
    :aerate(period) => "The date of the work now stands as {dates_of(period)}."
    :called_off => "The work has been called off."
  }

  credits = effect_on_credits(amendment.plan, amendment.moves_credit)
  ("notice amended", "{news}\n\nReason: {amendment.reason}\n\n{credits}")
}

// ## Reminders

// Returns none once it's too late for a reminder.
pub fn reminder(db: State, number: Int, now: Moment) -> Bulletin? {
  claim (result is not none) == is_in_time(db, number, now)
  claim if result is some(news) { news.occasion is :reminder }

  if not db.is_taking_real_votes(number, now) { return none }

  closing = closing_time(try db.ballots.get(number))
  Bulletin {
    ..try announcement(db, number, now),
    occasion: :reminder,
    heading: "voting closes soon",
    text: "Voting closes on {closing}. {warning}\n\n{reassurance}",
  }
}

const warning = "Any points carried from the last ballot are lost unless they're used in this one."

const reassurance = "Who has voted is secret, so everyone with a vote gets this reminder. If you've already saved your paper, it counts, and you can change it until closing."

// When NOTES.md lets a reminder go, written without the helper that the code and `State.rules`
// share.
pub spec fn is_in_time(db: State, number: Int, now: Moment) -> Bool {
  db.ballots.row(number) is some(ballot)
    and ballot.stage is :open
    and now < ballot.terms.closes_at
    and not db.is_sample
}

// ## Dates

// By the club's clock.
fn closing_time(ballot: Ballot) -> Text {
  zone.format("%A %-d %B at %H:%M", ballot.terms.closes_at + ballot.utc_offset)
}

fn dates_of(period: Period) -> Text {
  "{in_full(period.start)}, with smooth greens again on {in_full(period.first_smooth_day())}"
}

fn in_full(day: Date) -> Text { zone.format("%A %-d %B %Y", day.start_of_day()) }
