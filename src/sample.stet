// A made-up club, with two past ballots and one that's open. Its members have no accounts.
import random
import time { Date }
import server/private_rows { Private }
import ../share/paper { Mark, Paper, base_allowance }
import ../share/period
import ../share/terms { Terms, TieRule }
import ./closing
import ./state { Ballot, SavedPaper, State }

pub const club_name = "Larkhill Heath Golf Club"

// The club's regulars, and the days of the week on which they play, from 1 for Monday.
table Regulars      | members: Int | weekdays: [Int] {
  weekend_fourballs | 17           | [6, 7]
  saturday_medal    | 11           | [6]
  tuesday_seniors   | 9            | [2]
  thursday_ladies   | 8            | [4]
  early_risers      | 3            | [1, 3, 5]
}

// `weeks` is how far ahead its first start date is, and `starts` counts days from that Monday.
table Season | weeks: Int | starts: [Int]  | recovery_days: Int | tie_rule: TieRule | work: Str {
  first      | -48        | [0, 7, 17]     | 12                 | :earliest         | "Hollow-tining and top-dressing"
  second     | -22        | [0, 3, 10, 16] | 9                  | :latest           | "Solid-tining and overseeding"
  third      | 4          | [0, 3, 14, 17] | 10                 | :earliest         | "Hollow-coring of all 18 greens"
}

const note = "The thatch has built up again, worst on the 4th and 12th. These are the dates on which I can have the machine and a full crew."

// The secretary is given a paper in the past ballots, so that they can see how a credit works.
// Whoever knew `seed` could take the made-up papers from a notice, and be left with the real ones.
pub fn add_to(edit db: State, secretary_id: Str, today: Date, seed: Int) {
  var rng = random.new(seed)
  for season in Season.all {
    (number, terms) = (db.next_number(), terms_for(season, today))
    db.ballots.insert(number, Ballot { terms, stage: :open })
    for group in Regulars.all {
      for i in 0..rng.between(group.members / 2, group.members) {
        days = days_at_risk(terms, group.weekdays).filter(_ => rng.below(3) > 0)
        cast(edit db, number, "sample {group.name} {i}", days)
      }
    }

    if season.weeks < 0 {
      cast(edit db, number, secretary_id, days_at_risk(terms, [2]))
      closing.count_ballot(edit db, number)
    }
  }
}

fn terms_for(season: Season, today: Date) -> Terms {
  monday = today.monday().day_number() + 7 * season.weeks
  Terms {
    title: season.work,
    note: if season.weeks > 0 { note } else { "" },
    starts: season.starts.map(offset => Date.from_day_number(monday + offset)),
    recovery_days: season.recovery_days,
    closes_at: Date.from_day_number(monday - 15).start_of_day() + 18h,
    tie_rule: season.tie_rule,
  }
}

fn days_at_risk(terms: Terms, weekdays: [Int]) -> List<Date> {
  period.days_at_risk(terms.periods()).filter(day => weekdays.has(day.weekday()))
}

// Shares an ordinary allowance evenly between the days.
fn cast(edit db: State, number: Int, member_id: Str, days: [Date]) {
  if days.is_empty() { return }

  marks: Paper = days.map(day => Mark { day, points: base_allowance / days.size })
  db.papers.insert((number, member_id), Private(member_id, SavedPaper { marks }))
}
