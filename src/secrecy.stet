// Proves that these exports tell nobody about someone else's paper, even that there is one. Nothing
// calls this code. Each export has its own function, since one for them all is too slow to prove,
// so add one for each new export. README.md lists those that are left to access.tests.
import calls { Edit, Seen }
import server/backend { Tx, User }
import server/private_rows { Private }
import ../share/paper { Paper }
import ../share/terms { Terms, UtcOffset }
import ./account
import ./amendments { Proposal, Standing }
import ./ballots
import ./bulletins
import ./club
import ./count { Count }
import ./drafts { BallotKind, DraftBallot }
import ./points
import ./state { Amendment, Ballot, ClubName, Reason, SavedPaper, State }
import ./voting

// A member casts or revises their paper in some ballot, or takes it back if `paper` is none.
pub data Vote { number: Int, member_id: Text, paper: Paper? }

fn with_vote(db: State, vote: Vote) -> State {
  // The proofs below would all pass if this did nothing.
  claim result.marks_of(vote.number, vote.member_id) == (vote.paper else [])

  var changed = copy db
  key = (vote.number, vote.member_id)
  if vote.paper is some(marks) {
    changed.papers.put(key, Private(vote.member_id, SavedPaper { marks }))
  } else {
    changed.papers.remove(key)
  }

  changed
}

// A refusal can give a secret away too, so those are compared as well.
type Outcome<T, E> = replied(T) | refused(E)

fn outcome<T, E>(call: fn() -> T fails E) -> Outcome<T, E> {
  :replied(call() catch refusal { return :refused(refusal) })
}

// ## Queries

// Whether the user gets the same answer after someone else's vote as before it.
fn same_answer<T, E>(
  db: State,
  vote: Vote,
  user: User,
  ask: fn(State) -> T fails E,
) -> ProofOnly<Bool> {
  if user.id == vote.member_id { return proof_only(true) }

  other = with_vote(db, vote)
  (before, after) = (outcome(() => ask(db)), outcome(() => ask(other)))
  proof_only(identical(before, after))
}

pub fn me_tells_nothing(db: State, vote: Vote, user: User) -> ProofOnly<Bool> fails nothing {
  claim result

  same_answer(db, vote, user, it => account.me(user, it))
}

pub fn about_tells_nothing(db: State, vote: Vote, user: User) -> ProofOnly<Bool> fails nothing {
  claim result

  same_answer(db, vote, user, it => club.about(user, it))
}

pub fn ballot_list_tells_nothing(db: State, vote: Vote, user: User) -> ProofOnly<Bool>
    fails nothing {
  claim result

  same_answer(db, vote, user, it => ballots.list(user, it))
}

pub fn draft_list_tells_nothing(db: State, vote: Vote, user: User) -> ProofOnly<Bool>
    fails nothing {
  claim result

  same_answer(db, vote, user, it => drafts.list(user, it))
}

pub fn one_draft_tells_nothing(db: State, vote: Vote, user: User, id: Text) -> ProofOnly<Bool>
    fails nothing {
  claim result

  same_answer(db, vote, user, it => drafts.one(user, it, id))
}

pub fn numbered_tells_nothing(db: State, vote: Vote, user: User, number: Int) -> ProofOnly<Bool>
    fails nothing {
  claim result

  same_answer(db, vote, user, it => voting.numbered(user, it, number))
}

pub fn latest_tells_nothing(db: State, vote: Vote, user: User) -> ProofOnly<Bool> fails nothing {
  claim result

  same_answer(db, vote, user, it => voting.latest(user, it))
}

pub fn statement_tells_nothing(db: State, vote: Vote, user: User) -> ProofOnly<Bool> fails nothing {
  claim result

  same_answer(db, vote, user, it => points.statement(user, it))
}

pub fn standing_tells_nothing(db: State, vote: Vote, user: User, number: Int) -> ProofOnly<Bool>
    fails nothing {
  claim result

  same_answer(db, vote, user, it => amendments.standing(user, it, number))
}

// ## Small ballots

// Any two sets of fewer than five papers that choose the same date are posted just alike.
pub fn small_ballot_tells_only_its_winner(
  number: Int,
  ballot: Ballot,
  amended: [(Int, Amendment)],
  papers: [Paper],
  other_papers: [Paper],
) -> Bool fails nothing {
  claim result

  if papers.size >= 5 or other_papers.size >= 5 { return true }

  (one, other) = (count.of(ballot.terms, papers), count.of(ballot.terms, other_papers))
  one.winning_date() != other.winning_date()
    or ballots.posted(number, Ballot { ..ballot, stage: :counted(one) }, amended)
      == ballots.posted(number, Ballot { ..ballot, stage: :counted(other) }, amended)
}

// ## Mutations

// Whether the user's change has the same answer after someone else's vote as before it, and saves
// the same things. So it can't copy the secret to a row that a query would show.
fn same_effect<T, E>(
  db: State,
  tx: Tx,
  vote: Vote,
  user: User,
  act: fn(edit State, edit Tx) -> T fails E,
) -> ProofOnly<Bool> {
  if user.id == vote.member_id { return proof_only(true) }

  (before, one) = dry_run(copy db, copy tx, act)
  (after, other) = dry_run(with_vote(db, vote), copy tx, act)
  proof_only(identical(before, after) and differ_only_by(one, other, vote))
}

fn dry_run<T, E>(
  take db: State,
  take tx: Tx,
  act: fn(edit State, edit Tx) -> T fails E,
) -> (Outcome<T, E>, State) {
  // allow(lost-edit): the mail that the change queues isn't compared
  answer = outcome(() => act(edit db, edit tx))
  (answer, db)
}

spec fn differ_only_by(one: State, other: State, vote: Vote) -> Bool {
  // A new table won't compile until it's listed here.
  State {
    names,
    drafts: saved_drafts,
    ballots: saved_ballots,
    papers,
    amendments: saved_amendments,
    sent_reminders,
    link_sent_at,
    club_name,
    is_sample,
  } = one

  identical(names.contents(), other.names.contents())
    and identical(saved_drafts.contents(), other.drafts.contents())
    and identical(saved_ballots.contents(), other.ballots.contents())
    and identical(saved_amendments.contents(), other.amendments.contents())
    and identical(sent_reminders.contents(), other.sent_reminders.contents())
    and identical(link_sent_at.contents(), other.link_sent_at.contents())
    and club_name == other.club_name
    and is_sample == other.is_sample
    and every key: (Int, Text) {
      key == (vote.number, vote.member_id) or identical(papers.row(key), other.papers.row(key))
    }
}

pub fn save_tells_nothing(
  db: State,
  tx: Tx,
  vote: Vote,
  user: User,
  number: Int,
  change: Edit<Paper>,
) -> ProofOnly<Bool> fails nothing {
  claim result

  same_effect(
    db,
    tx,
    vote,
    user,
    (it, its_tx) => voting.save(user, edit it, edit its_tx, number, change),
  )
}

pub fn withdraw_tells_nothing(
  db: State,
  tx: Tx,
  vote: Vote,
  user: User,
  number: Int,
  reason: Reason,
) -> ProofOnly<Bool> fails nothing {
  claim result

  same_effect(
    db,
    tx,
    vote,
    user,
    (it, its_tx) => ballots.withdraw(user, edit it, edit its_tx, number, reason),
  )
}

pub fn amend_tells_nothing(
  db: State,
  tx: Tx,
  vote: Vote,
  user: User,
  seen: Seen<Standing>,
  proposal: Proposal,
) -> ProofOnly<Bool> fails nothing {
  claim result

  same_effect(
    db,
    tx,
    vote,
    user,
    (it, its_tx) => amendments.post(user, edit it, edit its_tx, seen, proposal),
  )
}

pub fn add_draft_tells_nothing(
  db: State,
  tx: Tx,
  vote: Vote,
  user: User,
  terms: Terms,
) -> ProofOnly<Bool> fails nothing {
  claim result

  same_effect(db, tx, vote, user, (it, its_tx) => drafts.add(user, edit it, edit its_tx, terms))
}

pub fn change_draft_tells_nothing(
  db: State,
  tx: Tx,
  vote: Vote,
  user: User,
  id: Text,
  terms: Edit<Terms>,
) -> ProofOnly<Bool> fails nothing {
  claim result

  same_effect(db, tx, vote, user, (it, _) => drafts.change(user, edit it, id, terms))
}

pub fn discard_draft_tells_nothing(
  db: State,
  tx: Tx,
  vote: Vote,
  user: User,
  seen: Seen<DraftBallot>,
) -> ProofOnly<Bool> fails nothing {
  claim result

  same_effect(db, tx, vote, user, (it, _) => drafts.discard(user, edit it, seen))
}

pub fn open_voting_tells_nothing(
  db: State,
  tx: Tx,
  vote: Vote,
  user: User,
  seen: Seen<DraftBallot>,
  utc_offset: UtcOffset,
  confirmed: BallotKind,
) -> ProofOnly<Bool> fails nothing {
  claim result

  same_effect(
    db,
    tx,
    vote,
    user,
    (it, its_tx) => drafts.open_voting(user, edit it, edit its_tx, seen, utc_offset, confirmed),
  )
}

pub fn rename_tells_nothing(
  db: State,
  tx: Tx,
  vote: Vote,
  user: User,
  name: Edit<ClubName>,
) -> ProofOnly<Bool> fails nothing {
  claim result

  same_effect(db, tx, vote, user, (it, _) => club.rename(user, edit it, name))
}

pub fn clear_sample_tells_nothing(db: State, tx: Tx, vote: Vote, user: User) -> ProofOnly<Bool>
    fails nothing {
  claim result

  same_effect(db, tx, vote, user, (it, _) => club.clear_sample(user, edit it))
}

// ## Mail, and the form for an amendment

// A ballot's count is replaced by any other that has the same winner.
pub data Recount { number: Int, figures: Count }

fn with_recount(take db: State, recount: Recount) -> State {
  if db.ballots.get(recount.number) is some(ballot)
      and ballot.stage is :counted(saved)
      and saved.winning_date() == recount.figures.winning_date() {
    db.ballots.put(recount.number, Ballot { ..ballot, stage: :counted(recount.figures) })
  }

  db
}

pub fn bulletin_tells_only_the_winner(
  db: State,
  vote: Vote,
  recount: Recount,
  number: Int,
  now: Moment,
) -> Bool fails nothing {
  claim result

  other = with_recount(with_vote(db, vote), recount)
  bulletins.announcement(db, number, now) == bulletins.announcement(other, number, now)
}

pub fn reminder_tells_nothing(
  db: State,
  vote: Vote,
  recount: Recount,
  number: Int,
  now: Moment,
) -> Bool fails nothing {
  claim result

  other = with_recount(with_vote(db, vote), recount)
  bulletins.reminder(db, number, now) == bulletins.reminder(other, number, now)
}

// The form is given the count's winner, and none of its figures.
pub fn standing_tells_only_the_winner(
  db: State,
  recount: Recount,
  user: User,
  number: Int,
) -> ProofOnly<Bool> fails nothing {
  claim result

  other = with_recount(copy db, recount)
  before = outcome(() => amendments.standing(user, db, number))
  after = outcome(() => amendments.standing(user, other, number))
  proof_only(identical(before, after))
}
