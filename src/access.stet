// Who may see and do what. Queries and mutations get their rows from these functions, and don't
// test the user themselves.
import calls
import server/backend { User }
import server/private_rows { Reader }
import ../share/paper { Paper }
import ../share/period { Period }
import ../share/terms { Terms }
import ./allowance
import ./roles { Action }
import ./state { Ballot, State }

pub fn may(user: User, action: Action) -> Bool { roles.may(roles.with_rank(user.role), action) }

pub fn permit(user: User, action: Action) {
  if not may(user, :read) { fail calls.forbidden(refusal(:read)) }
  if not may(user, action) { fail calls.forbidden(refusal(action)) }
}

table refusal(action: Action) -> Str {
  :read        => "The secretary hasn't admitted you yet."
  :vote        => "Only members have a vote."
  :run_ballots => "Only the greenkeeper or the secretary can do that."
  :run_club    => "Only the secretary can do that."
}

// ## Ballots

// Every ballot and its number, newest first.
pub fn ballots(db: State, user: User) -> List<(Int, Ballot)> {
  permit(user, :read)
  db.ballots.all().reversed().to_list()
}

pub fn ballot(db: State, user: User, number: Int) -> Ballot {
  permit(user, :read)
  db.ballots.get(number) else fail calls.not_found("There's no such ballot.")
}

// Returns the ballot if the user may do `action`, and it isn't too late.
pub fn ballot_still_open(
  db: State,
  user: User,
  number: Int,
  action: Action,
  now: Moment,
) -> Ballot {
  permit(user, action)
  found = ballot(db, user, number)
  if found.stage is :withdrawn(_) { fail calls.invalid("This ballot has been withdrawn.") }
  if found.stage is not :open or now >= found.terms.closes_at {
    fail calls.invalid("Voting has closed, so nothing can be changed now.")
  }

  found
}

// Returns the ballot, and the period that its count chose.
pub fn ballot_to_amend(db: State, user: User, number: Int) -> (Ballot, Period) {
  permit(user, :run_ballots)
  found = ballot(db, user, number)
  :counted(count) =
    found.stage else fail calls.invalid("Only a ballot that has been counted can be amended.")
  (found, found.terms.period(count.winning_date()))
}

// ## Drafts

pub fn drafts(db: State, user: User) -> List<(Text, Terms)> {
  permit(user, :run_ballots)
  db.drafts.all().map(row => (row.key(), row.value().terms))
}

pub fn draft(db: State, user: User, id: Str) -> Terms {
  permit(user, :run_ballots)
  db.drafts.get(id)?.terms
    else fail calls.not_found("That draft has been opened for voting, or discarded.")
}

// ## Papers

// This is the only way that a query or a mutation can look inside a paper.
pub fn own_reader(user: User) -> Reader {
  claim result.owner == user.id

  private_rows.read_as(user.id)
}

pub fn own_paper(db: State, user: User, number: Int) -> Paper {
  _ = ballot(db, user, number)
  db.paper(number, own_reader(user))
}

pub fn own_allowance(db: State, user: User, number: Int) -> Int {
  _ = ballot(db, user, number)
  allowance.held_in(db, number, own_reader(user))
}

pub fn own_credit(db: State, user: User, number: Int) -> Int {
  _ = ballot(db, user, number)
  allowance.credit_from(db, number, own_reader(user))
}
