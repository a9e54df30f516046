// These tests break each rule in `State.rules` on purpose. The mutations never do, so nothing else
// would notice if a rule were weakened or removed.
import ./fixtures { april, closing, spring }

fn club(stage: Stage = :open) -> State {
  var club = State {}
  club.ballots.insert(1, Ballot { terms: spring(), stage })
  club
}

// Returns whether the rules let Ann, in this role, make this edit to `before`.
fn is_allowed(before: State, role: Role, make_edit: fn(edit State)) -> Bool {
  var after = copy before, tx = saved_state.fake_tx("ann", closing() - 1ms, role.rank())
  make_edit(edit after)
  saved_state.run_rules(before, after, edit tx)
  tx.broken_rule is none
}

test "only the secretary can set someone else's name" {
  expect is_allowed(club(), :member, db => db.names.put("ann", "Ann"))
  expect not is_allowed(club(), :member, db => db.names.put("bo", "Bo"))
  expect is_allowed(club(), :secretary, db => db.names.put("bo", "Bo"))
}

test "a ballot's terms are fixed once voting opens" {
  changed = each(
    Terms { ..spring(), starts: [april(5), april(13)] },
    Terms { ..spring(), recovery_days: 11 },
    Terms { ..spring(), tie_rule: :latest },
    Terms { ..spring(), closes_at: closing() + 1h },
  )
  expect not is_allowed(club(), :secretary, db => db.ballots.put(1, Ballot {
    terms: changed,
    stage: :open,
  }))

  expect not is_allowed(club(), :secretary, db => db.ballots.remove(1))
}

fn set_stage(edit db: State, number: Int, stage: Stage) {
  db.ballots.put(number, Ballot { terms: spring(), stage })
}

test "only the greenkeeper or the secretary drafts, opens or withdraws a ballot" {
  for role in Role.all {
    may = role is :greenkeeper | :secretary
    expect may == is_allowed(club(), role, db => db.drafts.put("a", SavedDraft { terms: spring() }))
    expect may == is_allowed(State {}, role, db => set_stage(edit db, 1, :open))
    expect may == is_allowed(club(), role, db => set_stage(edit db, 1, :withdrawn("Frost")))
  }
}

test "one ballot is open at a time" {
  ended = club(:withdrawn("Frost"))
  expect is_allowed(ended, :greenkeeper, db => set_stage(edit db, 2, :open))
  expect not is_allowed(ended, :greenkeeper, db => set_stage(edit db, each(0, 3), :open))
  expect not is_allowed(club(), :greenkeeper, db => set_stage(edit db, 2, :open))
}

test "a ballot that has ended never changes" {
  expect not is_allowed(club(:withdrawn("Frost")), :secretary, db => set_stage(edit db, 1, :open))
}
