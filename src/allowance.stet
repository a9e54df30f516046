// How many points a member holds. No balance is saved: an allowance is worked out from the last
// result, its amendments and the member's paper in it. So no retry, restart or amendment can credit
// twice.
import server/private_rows { Reader }
import ../share/paper { Mark, base_allowance, points_within, spoiled }
import ../share/plan { Plan }
import ./state { Amendment, State }

// What the member holds in this ballot, which may be one that hasn't been opened yet.
pub fn held_in(db: State, number: Int, reader: Reader) -> Int {
  // The points that one ballot spoiled are all in the allowance for the next, and nothing from any
  // earlier ballot is. So they're credited once, and not again.
  claim every last in 1..number {
    if is_counted(db, last) and none_counted_between(db, last, number) {
      result == 100 + credit_from(db, last, reader)
    }
  }

  // Nobody ever has less say than a newcomer, and nobody has more until a ballot has been counted.
  claim result >= 100
  claim if none_counted_between(db, 0, number) { result == 100 }

  source = last_counted_before(db, number) else return base_allowance
  base_allowance + credit_from(db, source, reader)
}

// What the member holds in each ballot from 1 to `last`. Asking `held_in` about every one would
// look back over the same withdrawn ballots again and again.
pub fn held_in_each(db: State, last: Size, reader: Reader) -> List<Int> {
  claim result.size == last
  claim every i in 0..last { result[i] == held_in(db, i + 1, reader) }

  var allowances = List<Int>(), held = base_allowance
  for number in 1..=last {
    allowances.push(held)
    if db.ballots.get(number)?.stage is some(:counted(_)) { held = held_in(db, number + 1, reader) }
  }

  allowances
}

// The member's points that this ballot's work spoils, by the plan that stood when the next ballot
// opened, or by the latest if none has. That's 0 unless it was counted.
pub fn credit_from(db: State, number: Int, reader: Reader) -> Int {
  claim result >= 0
  claim if db.ballots.get(number) is some(saved) and saved.stage is :counted(outcome) {
    paper = db.paper(number, reader)
    if last_to_move_credit(db, number) is some((_, amendment)) {
      result == points_lost(paper, amendment.plan)
    } else {
      result == points_within(paper, outcome.winning_date(), saved.terms.recovery_days)
    }
  }

  ballot = db.ballots.get(number) else return 0
  :counted(count) = ballot.stage else return 0
  match last_to_move_credit(db, number)?.1.plan
      else :aerate(ballot.terms.period(count.winning_date())) {
    :aerate(period) => spoiled(db.paper(number, reader), period)
    :called_off => 0
  }
}

pub fn last_to_move_credit(db: State, number: Int) -> (Int, Amendment)? {
  claim if result is some((position, amendment)) {
    db.amendments.row((number, position)) == amendment and amendment.moves_credit
  }

  claim every other: Int {
    if db.amendments.row((number, other))?.moves_credit == true {
      result is some((position, _)) and other <= position
    }
  }

  db.amendments_to(number).last_where(((_, amendment)) => amendment.moves_credit)
}

pub spec fn points_lost(paper: [Mark], plan: Plan) -> Int {
  :aerate(period) = plan else return 0
  points_within(paper, period.start, period.days)
}

// This passes over withdrawn ballots, so that they cost nobody their credit.
pub fn last_counted_before(db: State, number: Int) -> Int? {
  claim if result is some(found) {
    1 <= found < number and is_counted(db, found) and none_counted_between(db, found, number)
  } else {
    none_counted_between(db, 0, number)
  }

  for earlier in reverse 1..number {
    if db.ballots.get(earlier)?.stage is some(:counted(_)) { return earlier }
  }

  none
}

spec fn is_counted(db: State, number: Int) -> Bool {
  db.ballots.row(number) is some(ballot) and ballot.stage is :counted(_)
}

spec fn none_counted_between(db: State, first: Int, last: Int) -> Bool {
  every number in first + 1..last { not is_counted(db, number) }
}
