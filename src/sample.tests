// Loading the sample is let off the ballot rules in `State.rules`, so this holds it to them.
import ../share/paper { spent }
import ./allowance

// From 2020 to 2099.
type DayNumber = Int where 18_262 <= it < 47_482

test "whenever it's loaded, the sample is a history that a real club could have" (
  day: DayNumber,
  seed: Int,
) {
  today = Date.from_day_number(day)
  end_of_today = today.start_of_day() + 24h
  var db = State {}
  add_to(edit db, "secretary", today, seed)

  expect db.ballots.all().keys() == [1, 2, 3]
  for (number, ballot) in db.ballots.all().to_list() {
    closing_day = time.date(ballot.terms.closes_at)
    expect ballot.terms.starts.all(start => closing_day < start)
    if number == 3 {
      expect ballot.stage is :open and ballot.terms.closes_at >= end_of_today + 48h
    } else {
      expect ballot.stage is :counted(count)
        and count.totals()?.papers == db.papers.count_under(number)
      expect closing_day < today
    }
  }

  for ((number, member_id), stored) in db.papers.all().to_list() {
    // The count would panic at a paper that's filed under anyone else.
    expect stored.owner == member_id

    reader = private_rows.read_as(member_id)
    marks = db.paper(number, reader)
    expect 0 < spent(marks) <= allowance.held_in(db, number, reader)
    expect db.ballots.get(number) is some(ballot)
      and marks.all(mark => ballot.terms.outlook(mark.day) is :at_risk)
  }
}
