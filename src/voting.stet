// A member's own papers. Nothing here depends on anyone else's, so no reply can give one away.
import calls { Edit }
import server/backend { Tx, User }
import server/private_rows { Private }
import ../share/paper { Mark, Paper, points_within, spent }
import ../share/terms { Terms }
import ./access
import ./allowance
import ./ballots { PostedBallot }
import ./roles
import ./state { Ballot, SavedPaper, State }

// `credit` is what this ballot gives them for the next, which is 0 until it's counted.
pub data OwnPaper { paper: Paper, allowance: Int, credit: Int }

// `own` is none for someone who has no vote.
pub data BallotWithPaper { ballot: PostedBallot, own: OwnPaper? }

export query numbered(user: User, db: State, number: Int) -> BallotWithPaper {
  // Anyone who has been admitted is sent the saved ballot, and a voter their own paper with it.
  claim succeeds == (access.may(user, :read) and db.ballots.row(number) is not none)
  claim if succeeds and db.ballots.row(number) is some(saved) {
    result.ballot == ballots.posted(number, saved, db.amendments_to(number))
  }

  claim if succeeds and access.may(user, :vote) {
    result.own is some(own)
      and own.paper == db.marks_of(number, user.id)
      and own.allowance == allowance.held_in(db, number, private_rows.read_as(user.id))
      and own.credit == allowance.credit_from(db, number, private_rows.read_as(user.id))
  }

  ballot = ballots.posted(number, access.ballot(db, user, number), db.amendments_to(number))
  if not access.may(user, :vote) { return BallotWithPaper { ballot, own: none } }

  paper = access.own_paper(db, user, number)
  BallotWithPaper {
    ballot,
    own: OwnPaper {
      paper,
      allowance: access.own_allowance(db, user, number),
      credit: access.own_credit(db, user, number),
    },
  }
}

export query latest(user: User, db: State) -> BallotWithPaper? {
  claim if succeeds and result is some(shown) { shown == numbered(user, db, shown.ballot.number) }

  // A member is never shown an old notice, or nothing, in place of a newer ballot.
  claim if succeeds {
    every number: Int {
      db.ballots.row(number) is none or (result is some(shown) and number <= shown.ballot.number)
    }
  }

  (number, _) = try access.ballots(db, user).first()
  numbered(user, db, number)
}

// Replaces the member's paper. An Edit can't overwrite one that was saved on another device.
export mutation save(
  user: User,
  edit db: State,
  edit tx: Tx,
  number: Int,
  change: Edit<Paper>,
) -> Paper {
  // The rules would all hold if every paper were refused, or if a different one were saved. So this
  // says exactly when a paper is taken, and that it's the one that was sent.
  claim every seen: Paper, sent: Paper {
    if identical(change, Edit.of(seen, sent)) {
      is_up_to_date = seen == (old db).marks_of(number, user.id)
      succeeds == (is_up_to_date and may_save(old db, user, (old tx).now, number, sent))
        and if succeeds { db.marks_of(number, user.id) == sent and result == sent }
    }
  }

  // What's saved has no points on a day that every date spoils.
  claim if succeeds and (old db).ballots.row(number) is some(voted_in) {
    every mark in db.marks_of(number, user.id) {
      not voted_in.terms.has_in_every_recovery(mark.day)
    }
  }

  // No other paper is touched, and a vote that's taken back isn't left to swell the turnout.
  claim if succeeds { db.papers.differs_only_at(old db.papers, (number, user.id)) }
  claim if succeeds {
    (db.papers.row((number, user.id)) is none) == result.is_empty()
  }

  // Voting neither queues a letter nor cancels one.
  claim identical(tx, old tx)

  ballot = access.ballot_still_open(db, user, number, :vote, tx.now)
  paper = change.over(access.own_paper(db, user, number))
  check_paper(paper, ballot.terms, access.own_allowance(db, user, number))
  if paper.is_empty() {
    db.papers.remove((number, user.id))
  } else {
    db.papers.put((number, user.id), Private(user.id, SavedPaper { marks: paper }))
  }

  paper
}

// The rules in NOTES.md, written without access.stet.
spec fn may_save(db: State, user: User, now: Moment, number: Int, paper: [Mark]) -> Bool {
  ballot = db.ballots.row(number) else return false
  held = allowance.held_in(db, number, private_rows.read_as(user.id))
  (roles.with_rank(user.role) is :member | :secretary)
    and ballot.stage is :open
    and now < ballot.terms.closes_at
    and is_valid(paper, ballot.terms, held)
}

spec fn is_valid(paper: [Mark], terms: Terms, held: Int) -> Bool {
  paper.sum(mark => mark.points) <= held and every mark in paper {
    terms.has_in_a_recovery(mark.day) and not terms.has_in_every_recovery(mark.day)
  }
}

fn check_paper(paper: Paper, terms: Terms, held: Int) {
  claim succeeds == is_valid(paper, terms, held)

  // Nobody can be sure of getting more than half their points back, so they can't pile them up.
  claim if succeeds {
    any start in terms.starts {
      2 * points_within(paper, start, terms.recovery_days) <= paper.sum(mark => mark.points)
    }
  }

  if spent(paper) > held {
    fail calls.invalid("That comes to {spent(paper)} points, and you hold {held}.")
  }

  if paper.any(mark => terms.outlook(mark.day) is :safe) {
    fail calls.invalid("Points can only go on days that one of the dates would spoil.")
  }

  if paper.any(mark => terms.outlook(mark.day) is :bumpy) {
    fail calls.invalid(
      "Points can't go on a day that will be bumpy whichever date wins. Take them off, and save again."
    )
  }

  proof some_date_spoils_at_most_half(paper, terms)
}

// A day that the first and the last date both spoil is spoiled by those between too. So those two
// never spoil the same points.
proof fn some_date_spoils_at_most_half(paper: [Mark], terms: Terms) {
  require every mark in paper { not terms.has_in_every_recovery(mark.day) }
  claim any start in terms.starts {
    2 * points_within(paper, start, terms.recovery_days) <= paper.sum(mark => mark.points)
  }

  first = terms.starts.min_by(start => start.day_number()) else return
  last = terms.starts.max_by(start => start.day_number()) else return
  days = terms.recovery_days
  prove points_within(paper, first, days) + points_within(paper, last, days)
    <= paper.sum(mark => mark.points)
}
