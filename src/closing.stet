// Counts each ballot when its closing time comes, or as soon after as the server is running.
import server/backend
import server/jobs
import server/private_rows
import server/saved_state { Tx }
import ../share/paper { points_within }
import ./announcements
import ./count
import ./state { Ballot, database, State }

pub fn add_job(edit router: backend.Router) {
  router.background(() => {
    jobs.when_due(database, db => db.ballots.times(it => it.closes), count_if_due)
  })
}

fn count_if_due(edit db: State, edit tx: Tx, number: Int) {
  // The rules would all hold if nothing were ever counted.
  claim if (old db).ballots.row(number) is some(due) {
    if due.stage is :open and (old tx).now >= due.terms.closes_at {
      db.ballots.row(number)?.stage is some(:counted(_))
        and announcements.was_announced(old db, number, :outcome)
    }
  }

  ballot = db.ballots.get(number) else panic("a ballot that's due is there")
  if tx.now < ballot.terms.closes_at { return }

  count_ballot(edit db, number)
  announcements.announce(db, edit tx, number)
}

// This reads everyone's paper, so it returns nothing, and saves only the totals.
pub fn count_ballot(edit db: State, number: Int) {
  // The costs that are saved add up the papers that were saved.
  claim if (old db).ballots.row(number) is some(was) and was.stage is :open {
    voters = (old db).voters_in(number)
    db.ballots.row(number)?.stage is some(:counted(outcome))
      and outcome.saved_papers() == voters.size
      and every charge in outcome.saved_charges() {
        charge.cost == voters.sum(
          id => points_within((old db).marks_of(number, id), charge.start, was.terms.recovery_days)
        )
      }
  }

  ballot = db.ballots.get(number) else panic("the caller has found it")
  if ballot.stage is not :open { return }

  papers = db.papers_in(number, private_rows.read_as)
  db.ballots.put(number, Ballot { ..ballot, stage: :counted(count.of(ballot.terms, papers)) })
}
