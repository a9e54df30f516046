// What the whole club may read about its ballots.
import server/backend { User }
import ../share/terms { Terms }
import ./state { State }

pub data PostedBallot { key number: Int, terms: Terms }

// Gives the newest first.
export query list(_user: User, db: State) -> List<PostedBallot> {
  db.ballots.all()
    .reversed()
    .map(row => PostedBallot { number: row.key(), terms: row.value().terms })
}
