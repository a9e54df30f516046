// These tests break each rule in `State.rules` on purpose. The mutations never do, so nothing else
// would notice if a rule were weakened or removed.
import ./fixtures { april, closing, spring }

fn club() -> State {
  var club = State {}
  club.ballots.insert(1, Ballot { terms: spring() })
  club
}

// Returns whether the rules let Ann, in this role, make this edit to `before`.
fn is_allowed(before: State, role: Role, make_edit: fn(edit State)) -> Bool {
  var after = copy before, tx = saved_state.fake_tx("ann", closing() - 1ms, role.rank())
  make_edit(edit after)
  saved_state.run_rules(before, after, edit tx)
  tx.broken_rule is none
}

test "only the secretary can set someone else's name" {
  expect is_allowed(club(), :member, db => db.names.put("ann", "Ann"))
  expect not is_allowed(club(), :member, db => db.names.put("bo", "Bo"))
  expect is_allowed(club(), :secretary, db => db.names.put("bo", "Bo"))
}

test "a ballot's terms are fixed once voting opens" {
  changed = each(
    Terms { ..spring(), starts: [april(5), april(13)] },
    Terms { ..spring(), recovery_days: 11 },
    Terms { ..spring(), tie_rule: :latest },
    Terms { ..spring(), closes_at: closing() + 1h },
  )
  expect not is_allowed(club(), :secretary, db => db.ballots.put(1, Ballot { terms: changed }))
  expect not is_allowed(club(), :secretary, db => db.ballots.remove(1))
}
