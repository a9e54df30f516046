// Moving the work, or calling it off, once its ballot has been counted. Nothing here reads a paper.
import calls { Seen }
import time { Date }
import server/backend { Tx, User }
import ../share/plan { Plan }
import ./access
import ./announcements
import ./ballots { PostedAmendment, Reason }
import ./state { Amendment, State }

// What an amendment is written against. `closing_day` is by the club's clock.
pub data Standing {
  number: Int,
  title: Text,
  closing_day: Date,
  plan: Plan,
  latest: PostedAmendment?,
  moves_credit: Bool,
}

export query standing(user: User, db: State, number: Int) -> Standing {
  (ballot, declared) = access.ballot_to_amend(db, user, number)
  latest = ballots.posted_amendments(db.amendments_to(number)).last()
  Standing {
    number,
    title: ballot.terms.title,
    closing_day: time.date(ballot.terms.closes_at + ballot.utc_offset),
    plan: latest?.plan else :aerate(declared),
    latest,
    moves_credit: not db.has_ballot_after(number),
  }
}

pub data Proposal { plan: Plan, reason: Reason }

export mutation post(
  user: User,
  edit db: State,
  edit tx: Tx,
  seen: Seen<Standing>,
  proposal: Proposal,
) {
  claim if succeeds { announcements.was_announced(db, seen.value.number, false) }

  number = seen.value.number
  current = standing(user, db, number)
  seen.check_unchanged(current)
  check_plan(proposal.plan, current)

  db.amendments.insert((number, db.amendments.count_under(number) + 1), Amendment {
    plan: proposal.plan,
    reason: proposal.reason,
    posted_at: tx.now,
    moves_credit: current.moves_credit,
  })

  announcements.announce(db, edit tx, number)
}

fn check_plan(plan: Plan, current: Standing) {
  match plan {
    :aerate(period) if period.start <= current.closing_day => {
      fail calls.invalid("The work has to start after the ballot's closing day.")
    }
    :aerate(_) if plan == current.plan => {
      fail calls.invalid("That date and recovery time already stand, so nothing would change.")
    }
    :called_off if plan == current.plan => {
      fail calls.invalid("The work is already called off, so nothing would change.")
    }
    else => {}
  }
}
