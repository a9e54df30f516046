// Moving the work, or calling it off, once its ballot has been counted. Nothing here reads a paper.
import calls { Seen }
import time { Date }
import server/backend { Tx, User }
import ../share/period { Period }
import ../share/plan { Plan }
import ./access
import ./announcements
import ./ballots { PostedAmendment, Reason }
import ./roles
import ./state { Amendment, State }

// What an amendment is written against. `closing_day` is by the club's clock.
pub data Standing {
  number: Int,
  title: Text,
  closing_day: Date,
  plan: Plan,
  latest: PostedAmendment?,
  moves_credit: Bool,
}

export query standing(user: User, db: State, number: Int) -> Standing {
  claim succeeds == may_amend(db, user, number)
  claim if succeeds {
    result.plan == plan_of(db, number)
      and result.latest?.position == db.amendments_to(number).last()?.0
      and result.moves_credit == not db.has_ballot_after(number)
  }

  (ballot, declared) = access.ballot_to_amend(db, user, number)
  latest = ballots.posted_amendments(db.amendments_to(number)).last()
  Standing {
    number,
    title: ballot.terms.title,
    closing_day: time.date(ballot.terms.closes_at + ballot.utc_offset),
    plan: latest?.plan else :aerate(declared),
    latest,
    moves_credit: not db.has_ballot_after(number),
  }
}

pub data Proposal { plan: Plan, reason: Reason }

export mutation post(
  user: User,
  edit db: State,
  edit tx: Tx,
  seen: Seen<Standing>,
  proposal: Proposal,
) {
  spec amended = seen.value.number
  spec position = (old db).next_position(amended)

  // The rules would all hold if every amendment were refused, or if a different one were saved.
  claim every shown: Standing {
    if identical(seen, Seen.of(shown)) {
      succeeds
        == (may_amend(old db, user, amended)
          and shown == standing(user, old db, amended)
          and is_a_valid_change(old db, amended, proposal.plan))
    }
  }

  claim if succeeds {
    db.amendments.row((amended, position)) is some(saved)
      and saved.plan == proposal.plan
      and saved.reason == proposal.reason
      and saved.moves_credit == seen.value.moves_credit
  }

  // It's the latest, so it's the one that stands.
  claim every other: Int {
    if succeeds and db.amendments.row((amended, other)) is not none { other <= position }
  }

  // Nobody overrules an amendment that they haven't been shown.
  claim every other: Int {
    if succeeds and (old db).amendments.row((amended, other)) is not none {
      seen.value.latest is some(shown) and other <= shown.position
    }
  }

  // No paper, count or other amendment changes.
  claim identical(db, State { ..old db, amendments: db.amendments })
  claim if succeeds {
    db.amendments.differs_only_at(old db.amendments, (amended, position))
  }

  claim if succeeds { announcements.was_announced(db, amended, :outcome) }

  number = seen.value.number
  current = standing(user, db, number)
  seen.check_unchanged(current)
  check_plan(proposal.plan, current)

  db.amendments.insert((number, db.next_position(number)), Amendment {
    plan: proposal.plan,
    reason: proposal.reason,
    posted_at: tx.now,
    moves_credit: current.moves_credit,
  })

  announcements.announce(db, edit tx, number)
}

fn check_plan(plan: Plan, current: Standing) {
  match plan {
    :aerate(period) if period.start <= current.closing_day => {
      fail calls.invalid("The work has to start after the ballot's closing day.")
    }
    :aerate(_) if plan == current.plan => {
      fail calls.invalid("That date and recovery time already stand, so nothing would change.")
    }
    :called_off if plan == current.plan => {
      fail calls.invalid("The work is already called off, so nothing would change.")
    }
    else => {}
  }
}

// ## The rules in NOTES.md, written without access.stet or `check_plan`

spec fn may_amend(db: State, user: User, number: Int) -> Bool {
  (roles.with_rank(user.role) is :greenkeeper | :secretary)
    and db.ballots.row(number)?.stage is some(:counted(_))
}

spec fn plan_of(db: State, number: Int) -> Plan? {
  ballot = try db.ballots.row(number)
  :counted(count) = ballot.stage else return none
  if db.amendments_to(number).last() is some((_, latest)) { return latest.plan }
  Plan.aerate(Period { start: count.winning_date(), days: ballot.terms.recovery_days })
}

spec fn is_a_valid_change(db: State, number: Int, plan: Plan) -> Bool {
  ballot = db.ballots.row(number) else return false
  plan != plan_of(db, number)
    and if plan is :aerate(period) {
      period.start > time.date(ballot.terms.closes_at + ballot.utc_offset)
    }
}
