// The ballots that have been posted, as the whole club may read them.
import server/backend { Tx, User }
import ../share/period { StartDate }
import ../share/plan { Plan }
import ../share/terms { Terms }
import ./access
import ./announcements
import ./count { Totals }
import ./state { Amendment, Ballot, State }

pub type Reason = state.Reason

pub data PostedAmendment {
  key position: Int,
  plan: Plan,
  reason: Text,
  posted_at: Moment,
  moves_credit: Bool,
}

// `totals` is none if there were fewer than five papers. `amendments` are oldest first.
pub data Notice { winner: StartDate, totals: Totals?, amendments: List<PostedAmendment> = [] }

pub type PostedStage = open | counted(Notice) | withdrawn(reason: Text)
pub data PostedBallot { key number: Int, terms: Terms, stage: PostedStage }

pub fn posted_amendments(saved: [(Int, Amendment)]) -> List<PostedAmendment> {
  claim result.size == saved.size
  claim every i in 0..saved.size {
    PostedAmendment { position, plan, reason, posted_at, moves_credit } = result[i]
    saved[i] == (position, Amendment { plan, reason, posted_at, moves_credit })
  }

  saved.map(((position, amendment)) => {
    Amendment { plan, reason, posted_at, moves_credit } = amendment
    PostedAmendment { position, plan, reason, posted_at, moves_credit }
  })
}

pub fn posted(number: Int, ballot: Ballot, amendments: [(Int, Amendment)]) -> PostedBallot {
  claim result.number == number and result.terms == ballot.terms
  claim (result.stage is :open) == (ballot.stage is :open)
  claim if ballot.stage is :withdrawn(reason) { result.stage == :withdrawn(reason) }
  claim if ballot.stage is :counted(saved) {
    result.stage == :counted(Notice {
      winner: saved.winning_date(),
      totals: saved.totals(),
      amendments: posted_amendments(amendments),
    })
  }

  stage: PostedStage = match ballot.stage {
    :open => :open
    :counted(count) => :counted(Notice {
      winner: count.winning_date(),
      totals: count.totals(),
      amendments: posted_amendments(amendments),
    })
    :withdrawn(reason) => :withdrawn(reason)
  }

  PostedBallot { number, terms: ballot.terms, stage }
}

// Gives the newest first.
export query list(user: User, db: State) -> List<PostedBallot> {
  claim succeeds == access.may(user, :read)
  claim if succeeds {
    result.size == db.ballots.size() and every shown in result {
      db.ballots.row(shown.number) is some(saved)
        and shown == posted(shown.number, saved, db.amendments_to(shown.number))
    }
  }

  access.ballots(db, user)
    .map(((number, ballot)) => posted(number, ballot, db.amendments_to(number)))
}

// Calls off an open ballot. Its papers are never counted.
export mutation withdraw(user: User, edit db: State, edit tx: Tx, number: Int, reason: Reason) {
  claim if succeeds { announcements.was_announced(db, number, :withdrawal) }

  ballot = access.ballot_still_open(db, user, number, :run_ballots, tx.now)
  db.ballots.put(number, Ballot { ..ballot, stage: :withdrawn(reason) })
  announcements.announce(db, edit tx, number)
}
