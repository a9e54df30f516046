// Proves what amendments can and can't do to members' points. None of this code is run.
import calls { Seen }
import server/backend { Tx, User }
import server/private_rows { Reader }
import ./allowance { credit_from, held_in, last_counted_before, last_to_move_credit, points_lost }
import ./amendments { Proposal, Standing }
import ./state { State }

pub fn amending_replaces_the_credit(
  take db: State,
  take tx: Tx,
  user: User,
  seen: Seen<Standing>,
  proposal: Proposal,
  reader: Reader,
) -> ProofOnly<Bool> fails nothing {
  claim result

  number = seen.value.number
  is_settled = db.has_ballot_after(number)

  // allow(lost-edit): only the State is looked at
  amendments.post(user, edit db, edit tx, seen, proposal) catch _ { return proof_only(true) }
  if is_settled { return proof_only(true) }

  last = last_to_move_credit(db, number)
  prove last?.1.plan == proposal.plan
  credit = credit_from(db, number, reader)
  proof_only(credit == points_lost(db.marks_of(number, reader.owner), proposal.plan))
}

// `State.rules` proves this of every change but loading and clearing the sample.
pub spec fn leaves_settled_ballots_alone(before: State, after: State) -> Bool {
  every number: Int, later: Int {
    if has_ended(before, number) and later > number and before.ballots.row(later) is not none {
      is_left_alone(before, after, number)
    }
  }
}

spec fn has_ended(db: State, number: Int) -> Bool {
  db.ballots.row(number) is some(ballot) and ballot.stage is not :open
}

spec fn is_left_alone(before: State, after: State, number: Int) -> Bool {
  identical(after.ballots.row(number), before.ballots.row(number))
    and every id: Text {
      identical(after.papers.row((number, id)), before.papers.row((number, id)))
    }
    and every position: Int {
      (was, now) =
        (before.amendments.row((number, position)), after.amendments.row((number, position)))
      identical(now, was) or (was is none and now?.moves_credit == false)
    }
}

pub fn settled_credit_never_changes(
  before: State,
  after: State,
  number: Int,
  reader: Reader,
) -> Bool fails nothing {
  proved require leaves_settled_ballots_alone(before, after)
  proved require has_ended(before, number)
    and any later: Int { later > number and before.ballots.row(later) is not none }
  claim result

  prove is_left_alone(before, after, number)
  (one, other) = (last_to_move_credit(before, number), last_to_move_credit(after, number))
  prove one == other
  credit_from(after, number, reader) == credit_from(before, number, reader)
}

// A ballot takes the next number and waits for the others to end, so each one that has opened meets
// the second condition.
pub fn holding_never_changes(before: State, after: State, number: Int, reader: Reader) -> Bool
    fails nothing {
  proved require leaves_settled_ballots_alone(before, after)
  proved require before.ballots.row(number) is not none
    and every earlier in 1..number { has_ended(before, earlier) }
  claim result

  prove every earlier in 1..number {
    identical(after.ballots.row(earlier), before.ballots.row(earlier))
  }

  source = last_counted_before(before, number)
  if source != last_counted_before(after, number) { return false }
  if source is some(last) and not settled_credit_never_changes(before, after, last, reader) {
    return false
  }

  held_in(after, number, reader) == held_in(before, number, reader)
}
