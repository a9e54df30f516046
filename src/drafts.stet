// The ballots that the greenkeeper is still preparing. Members see one only when he opens it.
import calls { Edit, Seen }
import server/backend { Tx, User }
import ../share/terms { Terms, UtcOffset }
import ./access
import ./announcements
import ./state { Ballot, SavedDraft, State }

pub data DraftBallot { key id: Text, terms: Terms }

export query list(user: User, db: State) -> List<DraftBallot> {
  access.drafts(db, user).map(((id, terms)) => DraftBallot { id, terms })
}

export query one(user: User, db: State, id: Text) -> Terms { access.draft(db, user, id) }

export mutation add(user: User, edit db: State, edit tx: Tx, terms: Terms) -> Text {
  access.permit(user, :run_ballots)
  id = tx.new_id()
  db.drafts.insert(id, SavedDraft { terms })
  id
}

export mutation change(user: User, edit db: State, id: Text, terms: Edit<Terms>) -> Terms {
  changed = terms.over(access.draft(db, user, id))
  db.drafts.put(id, SavedDraft { terms: changed })
  changed
}

export mutation discard(user: User, edit db: State, seen: Seen<DraftBallot>) {
  _ = terms_as_seen(db, user, seen)
  db.drafts.remove(seen.value.id)
}

// A ballot is practice while the sample club is loaded.
pub type BallotKind = real | practice

// Turns a draft into the club's next ballot, and returns its number. `utc_offset` is that of the
// greenkeeper's clock at closing, which says what day that is at the club.
export mutation open_voting(
  user: User,
  edit db: State,
  edit tx: Tx,
  seen: Seen<DraftBallot>,
  utc_offset: UtcOffset,
  confirmed: BallotKind,
) -> Int {
  // The terms are fixed from here on, so they have to be the ones that were on the screen.
  claim if succeeds {
    db.ballots.row(result) is some(opened)
      and opened.stage is :open
      and opened.terms == seen.value.terms
      and opened.terms.obstacle_to_opening((old tx).now, utc_offset) is none
  }

  // Nobody's trial run is mailed to the club, and no real ballot goes unannounced.
  claim if succeeds { db.is_sample == (confirmed is :practice) }
  claim if succeeds { announcements.was_announced(db, result, :opening) }

  // A refusal leaves the draft as a draft.
  claim if fails {
    identical(db, old db) and announcements.queue_letters never called
  }

  terms = terms_as_seen(db, user, seen)
  check_kind(confirmed, db.is_sample)
  if db.has_open_ballot() {
    fail calls.invalid("Another ballot is still open. Wait for its result, or withdraw it.")
  }

  if terms.obstacle_to_opening(tx.now, utc_offset) is some(obstacle) {
    fail calls.invalid(obstacle)
  }

  number = db.next_number()
  db.ballots.insert(number, Ballot { terms, stage: :open, utc_offset })
  db.drafts.remove(seen.value.id)
  announcements.announce(db, edit tx, number)
  number
}

fn check_kind(confirmed: BallotKind, is_sample: Bool) {
  match confirmed {
    :practice if not is_sample => fail calls.invalid(
      "The sample has been cleared, so this ballot would now be real, and the whole club would be mailed. It's still a draft."
    )
    :real if is_sample => fail calls.invalid(
      "The sample has been loaded, so this ballot would now be only practice, and nobody would be mailed. It's still a draft."
    )
    else => {}
  }
}

// Refuses if the draft has been edited since the person read it.
fn terms_as_seen(db: State, user: User, seen: Seen<DraftBallot>) -> Terms {
  id = seen.value.id
  terms = access.draft(db, user, id)
  seen.check_unchanged(DraftBallot { id, terms })
  terms
}
