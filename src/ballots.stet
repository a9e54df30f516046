// The ballots that have been posted, as the whole club may read them.
import server/backend { Tx, User }
import ../share/terms { Terms }
import ./access
import ./announcements
import ./count { Charge }
import ./state { Ballot, State }

pub type Reason = state.Reason

// A smaller turnout isn't given, since it would help to tell whose points the costs are.
const least_turnout_shown = 5

pub data Notice { charges: List<Charge>, winner: Charge, turnout: Int? }

pub type PostedStage = open | counted(Notice) | withdrawn(reason: Text)
pub data PostedBallot { key number: Int, terms: Terms, stage: PostedStage }

pub fn posted(number: Int, ballot: Ballot) -> PostedBallot {
  claim result.number == number and result.terms == ballot.terms
  claim (result.stage is :open) == (ballot.stage is :open)
  claim if ballot.stage is :withdrawn(reason) { result.stage == :withdrawn(reason) }

  // A notice has the saved winner and every saved cost, by date. It never gives a turnout under 5.
  claim if ballot.stage is :counted(saved) {
    result.stage is :counted(notice)
      and notice.winner == saved.winner
      and is_permutation(notice.charges, saved.charges)
      and (every i in 1..notice.charges.size {
        notice.charges[i - 1].start <= notice.charges[i].start
      })
      and if saved.papers < 5 { notice.turnout is none } else { notice.turnout == saved.papers }
  }

  stage: PostedStage = match ballot.stage {
    :open => :open
    :counted(count) => :counted(Notice {
      charges: count.charges.sorted_by(charge => charge.start),
      winner: count.winner,
      turnout: if count.papers >= least_turnout_shown { count.papers } else { none },
    })
    :withdrawn(reason) => :withdrawn(reason)
  }

  PostedBallot { number, terms: ballot.terms, stage }
}

// Gives the newest first.
export query list(user: User, db: State) -> List<PostedBallot> {
  claim succeeds == access.may(user, :read)
  claim if succeeds {
    result.size == db.ballots.size() and every shown in result {
      db.ballots.row(shown.number) is some(saved) and shown == posted(shown.number, saved)
    }
  }

  access.ballots(db, user).map(((number, ballot)) => posted(number, ballot))
}

// Calls off an open ballot. Its papers are never counted.
export mutation withdraw(user: User, edit db: State, edit tx: Tx, number: Int, reason: Reason) {
  ballot = access.ballot_still_open(db, user, number, :run_ballots, tx.now)
  db.ballots.put(number, Ballot { ..ballot, stage: :withdrawn(reason) })
  announcements.announce(db, edit tx, number)
}
