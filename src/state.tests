// These tests break each rule in `State.rules` on purpose. The mutations never do, so nothing else
// would notice if a rule were weakened or removed.
import ../share/period { Period }
import ./helpers/fixtures { april, autumn, closing, in_april, in_september, march, spring }

fn club(stage: Stage = :open) -> State {
  var club = State {}
  club.ballots.insert(1, Ballot { terms: spring(), stage })
  club
}

// Returns whether the rules let Ann, in this role, make this edit to `before`.
fn is_allowed(
  before: State,
  role: Role,
  at: Moment = closing() - 1ms,
  make_edit: fn(edit State),
) -> Bool {
  var after = copy before, tx = saved_state.fake_tx("ann", at, role.rank())
  make_edit(edit after)
  saved_state.run_rules(before, after, edit tx)
  tx.broken_rule is none
}

test "only the secretary can set someone else's name" {
  expect is_allowed(club(), :member, db => db.names.put("ann", "Ann"))
  expect not is_allowed(club(), :member, db => db.names.put("bo", "Bo"))
  expect is_allowed(club(), :secretary, db => db.names.put("bo", "Bo"))
}

test "only the secretary names the club" {
  expect is_allowed(club(), :secretary, db => db.club_name = "Sandy Links")
  expect not is_allowed(club(), :greenkeeper, db => db.club_name = "Sandy Links")
}

test "a ballot's terms are fixed once voting opens" {
  changed = each(
    Terms { ..spring(), starts: [april(5), april(13)] },
    Terms { ..spring(), recovery_days: 11 },
    Terms { ..spring(), tie_rule: :latest },
    Terms { ..spring(), closes_at: closing() + 1h },
  )
  expect not is_allowed(club(), :secretary, db => db.ballots.put(1, Ballot {
    terms: changed,
    stage: :open,
  }))

  expect not is_allowed(club(), :secretary, db => db.ballots.remove(1))
}

fn set_stage(edit db: State, number: Int, stage: Stage) {
  db.ballots.put(number, Ballot { terms: spring(), stage })
}

fn opening() -> Moment { closing() - 48h }

test "a ballot opens at least 48 hours before it closes, even in the sample" {
  (was_sample, is_sample) = each((false, false), (true, true), (false, true))
  (at, may) = each((opening(), true), (opening() + 1ms, false), (closing() - 3s, false))
  expect may == is_allowed(State { is_sample: was_sample }, :secretary, at: at, db => {
    db.is_sample = is_sample
    set_stage(edit db, 1, :open)
  })
}

test "only the greenkeeper or the secretary drafts, opens, withdraws or amends a ballot" {
  for role in Role.all {
    may = role is :greenkeeper | :secretary
    expect may == is_allowed(club(), role, db => db.drafts.put("a", SavedDraft { terms: spring() }))
    expect may == is_allowed(State {}, role, at: opening(), db => set_stage(edit db, 1, :open))
    expect may == is_allowed(club(), role, db => set_stage(edit db, 1, :withdrawn("Frost")))
    expect may == is_allowed(counted_club(), role, db => db.amendments.put((1, 1), calling_off()))
  }
}

test "one ballot is open at a time" {
  ended = club(:withdrawn("Frost"))
  expect is_allowed(ended, :greenkeeper, at: opening(), db => set_stage(edit db, 2, :open))
  expect not is_allowed(
    ended,
    :greenkeeper,
    at: opening(),
    db => set_stage(edit db, each(0, 3), :open),
  )
  expect not is_allowed(club(), :greenkeeper, at: opening(), db => set_stage(edit db, 2, :open))
}

test "a ballot that has ended never changes" {
  expect not is_allowed(club(:withdrawn("Frost")), :secretary, db => set_stage(edit db, 1, :open))

  // The new result is the true one, so no other rule would refuse it.
  miscounted = club_with_papers(:counted(count.of(spring(), [])))
  expect not is_allowed(
    miscounted,
    :secretary,
    at: closing(),
    db => set_stage(edit db, 1, true_count()),
  )
}

// Puts these points on 6 April, without any of the mutation's checks.
fn mark(edit db: State, number: Int, member_id: Str, points: Int) {
  db.papers.put((number, member_id), Private(member_id, SavedPaper {
    marks: in_april([(6, points)]),
  }))
}

// Ann has put 30 points on 6 April, and Bo 20.
fn club_with_papers(stage: Stage = :open) -> State {
  var db = club(stage)
  mark(edit db, 1, "ann", 30)
  mark(edit db, 1, "bo", 20)
  db
}

test "only a member has a paper, and only they can change it" {
  voted = club_with_papers()
  expect is_allowed(voted, :member, db => mark(edit db, 1, "ann", 5))
  expect not is_allowed(voted, each(:applicant, :greenkeeper), db => mark(edit db, 1, "ann", 5))
  expect not is_allowed(voted, :secretary, db => mark(edit db, 1, "bo", 5))
  expect not is_allowed(voted, :secretary, db => db.papers.remove((1, "bo")))
}

test "a paper is filed under its owner, since the count couldn't open it otherwise" {
  before = club()
  var after = copy before
  after.papers.put((1, "ann"), Private("bo", SavedPaper { marks: in_april([(6, 5)]) }))
  expect not rules.only_own_papers(before, after, "ann", :member)
}

test "no paper changes after closing" {
  voted = club_with_papers()
  expect not is_allowed(voted, :member, at: closing(), db => mark(edit db, 1, "ann", 5))
  expect not is_allowed(voted, :member, at: closing(), db => db.papers.remove((1, "ann")))
  expect not is_allowed(club(:withdrawn("Frost")), :member, db => mark(edit db, 1, "ann", 5))
  expect not is_allowed(voted, :member, db => mark(edit db, 2, "ann", 5))
}

test "nobody spends more than they hold" {
  expect is_allowed(club(), :member, db => mark(edit db, 1, "ann", 100))
  expect not is_allowed(club(), :member, db => mark(edit db, 1, "ann", 101))
}

test "no points go on a day that every date spoils" {
  var before = State {}
  before.ballots.insert(1, Ballot { terms: autumn(), stage: :open })
  for day in 7..=22 {
    paper = Private("ann", SavedPaper { marks: in_september([(6, 1), (day, 1)]) })
    expect is_allowed(before, :member, db => db.papers.put((1, "ann"), paper))
      == (day < 13 or day > 15)
  }
}

fn true_count() -> Stage {
  :counted(count.of(spring(), [in_april([(6, 30)]), in_april([(6, 20)])]))
}

test "no real ballot is counted before it closes, or withdrawn after" {
  voted = club_with_papers()
  expect is_allowed(voted, :applicant, at: closing(), db => set_stage(edit db, 1, true_count()))
  expect not is_allowed(voted, :secretary, db => set_stage(edit db, 1, true_count()))
  expect not is_allowed(
    voted,
    :secretary,
    at: closing(),
    db => set_stage(edit db, 1, :withdrawn("Frost")),
  )
}

test "a result is the count of the ballot's papers" {
  without_bo = Stage.counted(count.of(spring(), [in_april([(6, 30)])]))
  expect not is_allowed(
    club_with_papers(),
    :secretary,
    at: closing(),
    db => set_stage(edit db, 1, without_bo),
  )
}

test "what a member holds includes their own spoiled points, and nobody else's" {
  won_by_5_april = count.of(spring(), [])
  var next = club_with_papers(:counted(won_by_5_april))
  set_stage(edit next, 2, :open)
  expect is_allowed(next, :member, db => mark(edit db, 2, "ann", 130))
  expect not is_allowed(next, :member, db => mark(edit db, 2, "ann", 131))
}

fn counted_club() -> State { club_with_papers(true_count()) }

// It's dated when `is_allowed` makes its change.
fn calling_off() -> Amendment {
  Amendment { plan: :called_off, reason: "Rain", posted_at: closing() - 1ms, moves_credit: true }
}

test "an amendment is never edited or removed, except by clearing the sample" {
  var amended = counted_club()
  amended.is_sample = each(false, true)
  amended.amendments.put((1, 1), calling_off())
  reworded = Amendment { ..calling_off(), reason: "Snow" }
  expect not is_allowed(amended, :secretary, db => db.amendments.put((1, 1), reworded))
  expect not is_allowed(amended, :secretary, db => db.amendments.remove((1, 1)))
}

test "only a counted ballot is amended" {
  stage = each(Stage.open, :withdrawn("Frost"))
  expect not is_allowed(club(stage), :secretary, db => db.amendments.put((1, 1), calling_off()))
  expect not is_allowed(counted_club(), :secretary, db => db.amendments.put((2, 1), calling_off()))
}

test "an amendment takes the next position, and is dated when it's posted" {
  var amended = counted_club()
  amended.amendments.put((1, 1), calling_off())
  for position in [0, 2, 3] {
    expect is_allowed(amended, :secretary, db => db.amendments.put((1, position), calling_off()))
      == (position == 2)
  }

  backdated = Amendment { ..calling_off(), posted_at: opening() }
  expect not is_allowed(amended, :secretary, db => db.amendments.put((1, 2), backdated))
}

test "amended work starts after the closing day, by the club's clock" {
  (utc_offset, closing_day): (UtcOffset, Int) = each((0s, 3), (14h, 4), (-11h, 2))
  var before = State {}
  before.ballots.insert(1, Ballot { terms: spring(), stage: true_count(), utc_offset })
  for day in 1..=5 {
    moving = Amendment { ..calling_off(), plan: :aerate(Period { start: march(day), days: 10 }) }
    expect is_allowed(before, :secretary, db => db.amendments.put((1, 1), moving))
      == (day > closing_day)
  }
}

test "an amendment moves credit just until a later ballot opens" {
  (next, moves_credit) =
    (each(none, some(Stage.open), some(:withdrawn("Frost"))), each(true, false))
  var before = counted_club()
  if next is some(stage) { set_stage(edit before, 2, stage) }
  amendment = Amendment { ..calling_off(), moves_credit }
  expect is_allowed(before, :secretary, db => db.amendments.put((1, 1), amendment))
    == (moves_credit == (next is none))
}

fn reminded() -> Ballot { Ballot { terms: spring(), stage: :open, is_reminded: true } }

test "a ballot's reminders come due once, and no sooner than 24 hours before it closes" {
  for (at, may) in [(closing() - 24h - 1ms, false), (closing() - 24h, true), (closing(), true)] {
    expect may == is_allowed(club(), :applicant, at: at, db => db.ballots.put(1, reminded()))
  }

  var before = State {}
  expect not is_allowed(before, :secretary, at: opening(), db => db.ballots.put(1, reminded()))
  before.ballots.insert(1, reminded())
  expect not is_allowed(before, :secretary, db => set_stage(edit db, 1, :open))
}

test "a change that reminds the club can't alter anything else in the ballot" {
  changed = each(
    Ballot { ..reminded(), terms: Terms { ..spring(), closes_at: closing() + 1h } },
    Ballot { ..reminded(), stage: :withdrawn("Frost") },
    Ballot { ..reminded(), utc_offset: 2h },
  )
  (role, at) = (each(Role.applicant, :secretary), each(closing() - 1h, closing()))
  expect not is_allowed(club(), role, at: at, db => db.ballots.put(1, changed))
}

test "a reminder isn't sent over an earlier one, or once its ballot has ended" {
  key = (1, Text("ann"))
  at = closing() - 1ms
  expect is_allowed(club(), :applicant, db => db.sent_reminders.put(key, at))
  expect not is_allowed(club(), :applicant, at: closing(), db => db.sent_reminders.put(key, at))

  var (sent, practice) = (club(), club())
  sent.sent_reminders.put(key, at - 1h)
  practice.is_sample = true
  for before in [sent, practice, club(:withdrawn("Frost")), counted_club(), State {}] {
    expect not is_allowed(before, :applicant, db => db.sent_reminders.put(key, at))
  }
}

test "the secretary's sample never mixes with real ballots" {
  expect is_allowed(State {}, :secretary, db => db.is_sample = true)
  expect not is_allowed(State {}, :greenkeeper, db => db.is_sample = true)
  expect not is_allowed(club(), :secretary, db => db.is_sample = true)

  var sample = club_with_papers()
  sample.is_sample = true
  sample.amendments.put((1, 1), calling_off())
  (clears_ballots, clears_papers) = (each(true, false), each(true, false))
  clears_amendments = each(true, false)
  may_end = is_allowed(sample, :secretary, db => {
    db.is_sample = false
    if clears_ballots { db.ballots.clear() }
    if clears_papers { db.papers.clear() }
    if clears_amendments { db.amendments.clear() }
  })

  expect may_end == (clears_ballots and clears_papers and clears_amendments)
}
