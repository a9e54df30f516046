// Proves that nobody learns anything about someone else's paper, even that there is one. Nothing
// calls this code. Add a case for each new export that takes the State.
import server/backend { User }
import server/private_rows { Private }
import ../share/paper { Paper }
import ./account
import ./ballots
import ./club
import ./drafts
import ./points
import ./state { SavedPaper, State }
import ./voting

// A member casts or revises their paper in some ballot, or takes it back if `paper` is none.
pub data Vote { number: Int, member_id: Text, paper: Paper? }

fn with_vote(db: State, vote: Vote) -> State {
  // The proofs below would all pass if this did nothing.
  claim result.marks_of(vote.number, vote.member_id) == (vote.paper else [])

  var changed = copy db
  key = (vote.number, vote.member_id)
  if vote.paper is some(marks) {
    changed.papers.put(key, Private(vote.member_id, SavedPaper { marks }))
  } else {
    changed.papers.remove(key)
  }

  changed
}

// A refusal can give a secret away too, so those are compared as well.
type Outcome<T, E> = replied(T) | refused(E)

fn outcome<T, E>(call: fn() -> T fails E) -> Outcome<T, E> {
  :replied(call() catch refusal { return :refused(refusal) })
}

// ## Queries

// Whether the user gets the same answer after someone else's vote as before it.
fn same_answer<T, E>(
  db: State,
  vote: Vote,
  user: User,
  ask: fn(State) -> T fails E,
) -> ProofOnly<Bool> {
  if user.id == vote.member_id { return proof_only(true) }

  other = with_vote(db, vote)
  (before, after) = (outcome(() => ask(db)), outcome(() => ask(other)))
  proof_only(identical(before, after))
}

pub fn me_tells_nothing(db: State, vote: Vote, user: User) -> ProofOnly<Bool> fails nothing {
  claim result

  same_answer(db, vote, user, it => account.me(user, it))
}

pub fn about_tells_nothing(db: State, vote: Vote, user: User) -> ProofOnly<Bool> fails nothing {
  claim result

  same_answer(db, vote, user, it => club.about(user, it))
}

pub fn ballot_list_tells_nothing(db: State, vote: Vote, user: User) -> ProofOnly<Bool>
    fails nothing {
  claim result

  same_answer(db, vote, user, it => ballots.list(user, it))
}

pub fn draft_list_tells_nothing(db: State, vote: Vote, user: User) -> ProofOnly<Bool>
    fails nothing {
  claim result

  same_answer(db, vote, user, it => drafts.list(user, it))
}

pub fn one_draft_tells_nothing(db: State, vote: Vote, user: User, id: Text) -> ProofOnly<Bool>
    fails nothing {
  claim result

  same_answer(db, vote, user, it => drafts.one(user, it, id))
}

pub fn numbered_tells_nothing(db: State, vote: Vote, user: User, number: Int) -> ProofOnly<Bool>
    fails nothing {
  claim result

  same_answer(db, vote, user, it => voting.numbered(user, it, number))
}

pub fn latest_tells_nothing(db: State, vote: Vote, user: User) -> ProofOnly<Bool> fails nothing {
  claim result

  same_answer(db, vote, user, it => voting.latest(user, it))
}

pub fn statement_tells_nothing(db: State, vote: Vote, user: User) -> ProofOnly<Bool> fails nothing {
  claim result

  same_answer(db, vote, user, it => points.statement(user, it))
}
