// Who may see and do what. Queries and mutations get their rows from these functions, and don't
// test the user themselves.
import calls
import server/backend { User }
import ./roles { Action }
import ./state { Ballot, State }

pub fn may(user: User, action: Action) -> Bool { roles.may(roles.with_rank(user.role), action) }

pub fn permit(user: User, action: Action) {
  if not may(user, :read) { fail calls.forbidden(refusal(:read)) }
  if not may(user, action) { fail calls.forbidden(refusal(action)) }
}

table refusal(action: Action) -> Str {
  :read        => "The secretary hasn't admitted you yet."
  :vote        => "Only members have a vote."
  :run_ballots => "Only the greenkeeper or the secretary can do that."
  :run_club    => "Only the secretary can do that."
}

// Every ballot and its number, newest first.
pub fn ballots(db: State, user: User) -> List<(Int, Ballot)> {
  permit(user, :read)
  db.ballots.all().reversed().to_list()
}
