// The club as a whole, and the sample that its secretary can try the app on.
import calls { Edit }
import time
import server/backend { After, Tx, User }
import ./access
import ./closing
import ./sample
import ./state { State }

pub type ClubName = state.ClubName

pub data About { name: ClubName, is_sample: Bool }

pub fn name_of(db: State) -> ClubName {
  db.club_name else if db.is_sample { sample.club_name } else { "The Golf Club" }
}

// This goes around every screen, so an applicant may ask for it too.
export query about(_user: User, db: State) -> About {
  About { name: name_of(db), is_sample: db.is_sample }
}

export mutation rename(user: User, edit db: State, name: Edit<ClubName>) -> ClubName {
  access.permit(user, :run_club)
  db.club_name = name.over(name_of(db))
  name_of(db)
}

// A transaction can't draw a random number, so this returns `After`, and `save` is the transaction.
export mutation load_sample(_user: User) -> After<Loading, ()> {
  After(Loading { seed: Random.below(Int.max_value()) })
}

data Loading { seed: Int }

Loading is backend.Change {
  fn save(self, user: User, edit db: State, edit tx: Tx) {
    access.permit(user, :run_club)
    if db.is_sample or db.ballots.size() > 0 {
      fail calls.invalid("The sample can only be loaded while the club has no ballots.")
    }

    sample.add_to(edit db, user.id, time.date(tx.now), @seed)
    db.is_sample = true
  }
}

// Saves waiting for a practice ballot to close.
export mutation count_sample_now(user: User, edit db: State, edit tx: Tx, number: Int) {
  _ = access.ballot_still_open(db, user, number, :run_ballots, tx.now)
  if not db.is_sample {
    fail calls.invalid("A real ballot stays open until its closing time.")
  }

  closing.count_ballot(edit db, number)
}

// Erases every ballot, paper and amendment, and with them every credit. Accounts and drafts stay.
export mutation clear_sample(user: User, edit db: State) {
  // `State.rules` lets this change off, so it would allow the greenkeeper's drafts to go too.
  claim identical(db.drafts.contents(), (old db).drafts.contents())

  access.permit(user, :run_club)
  if not db.is_sample { fail calls.invalid("The sample has already been cleared.") }

  db.ballots.clear()
  db.papers.clear()
  db.amendments.clear()
  db.is_sample = false
}
