// The ballots that have been posted, as the whole club may read them.
import server/backend { Tx, User }
import ../share/terms { Terms }
import ./access
import ./state { Ballot, State }

pub type Reason = state.Reason

pub type PostedStage = open | withdrawn(reason: Text)
pub data PostedBallot { key number: Int, terms: Terms, stage: PostedStage }

fn posted(number: Int, ballot: Ballot) -> PostedBallot {
  stage: PostedStage = match ballot.stage {
    :open => :open
    :withdrawn(reason) => :withdrawn(reason)
  }

  PostedBallot { number, terms: ballot.terms, stage }
}

// Gives the newest first.
export query list(user: User, db: State) -> List<PostedBallot> {
  access.ballots(db, user).map(((number, ballot)) => posted(number, ballot))
}

// Calls off an open ballot. Its papers are never counted.
export mutation withdraw(user: User, edit db: State, edit tx: Tx, number: Int, reason: Reason) {
  ballot = access.open_ballot(db, user, number, :run_ballots, tx.now)
  db.ballots.put(number, Ballot { ..ballot, stage: :withdrawn(reason) })
}
