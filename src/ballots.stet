// What the whole club may read about its ballots.
import server/backend { User }
import ../share/terms { Terms }
import ./access
import ./state { State }

pub data PostedBallot { key number: Int, terms: Terms }

// Gives the newest first.
export query list(user: User, db: State) -> List<PostedBallot> {
  access.ballots(db, user).map(((number, ballot)) => PostedBallot { number, terms: ballot.terms })
}
