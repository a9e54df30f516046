import calls { Edit, Seen }
import server/access_test { Customer }
import server/request_search
import server/scenarios { TestClient, anonymous, move_clock, wait }
import server/two_worlds
import ../share/terms { Terms }
import ./account
import ./ballots
import ./club
import ./drafts { DraftBallot }
import ./helpers/clients { greenkeeper, invited, joined, member, secretary }
import ./helpers/fixtures {
  blank_paper, in_april, in_september, light_tining, september, spring, voting_time,
}
import ./helpers/scenes { play_autumn, play_spring }
import ./helpers/steps {
  amend, cast, drafted, first_vote, load_and_count_sample, open_another, open_ballot, starting,
}
import ./main { play }
import ./people
import ./voting

with scenarios

// This fails if a member can see or change what's another's, or use what's only for officers. It
// finds each export by itself. What the app is meant to share is listed here.
test "each route keeps members apart" {
  set_time_limit(5m)
  access_test.run(play_second_ballot, set_up_users, [
    :shared("/_calls/account/join"),
    :shared("/_calls/reset/*"),
    :shared("/_calls/ballots/list"),
    :shared("/_calls/club/about"),

    // A ballot's number belongs to the whole club. The next tests cover the rest of these replies.
    :shared_reply("POST /_calls/voting/latest"),
    :shared_reply("POST /_calls/points/statement"),
    :shared_input("POST /_calls/voting/*", "number"),
  ])
}

test "no request breaks a rule or gets a 500" (seed: request_search.Seed) {
  set_time_limit(5m)
  request_search.run(play_spring, seed, set_up_users, requests: 100)
}

// Each of the next tests plays a scene twice, changing only a secret, and fails if any route then
// sends an outsider something different.

test "before closing, nobody else can tell that Ann has voted" {
  set_time_limit(5m)
  two_worlds.run(play_spring, worlds => {
    (ann, bo, keeper, office) = (member("ann"), member("bo"), greenkeeper(), secretary())
    _ = worlds.secretly(
      owner: ann,
      outsiders: [bo, keeper, office, anonymous()],
      () => ann.post_call(first_vote(in_april([(6, 60), (27, 40)]))),
    )
    for outsider in [bo, keeper, office] { _ = outsider.post_call(first_vote(in_april([(6, 10)]))) }
    try_the_desk([bo, keeper, office])
  })
}

test "before closing, nobody else can tell that Ann has revised her paper or taken it back" {
  set_time_limit(5m)
  (first, second) = (in_april([(6, 60), (27, 40)]), each(in_april([(20, 5)]), blank_paper))
  two_worlds.run(play_spring, worlds => {
    (ann, outsiders) = (member("ann"), [member("bo"), greenkeeper(), secretary()])
    _ = ann.send(first_vote(first))
    _ = worlds.secretly(
      owner: ann,
      outsiders,
      () => ann.post_call(Server.voting.save(1, Edit.of(first, second))),
    )
    try_the_desk(outsiders)
  })
}

test "nobody else can ever tell that Ann voted in a ballot that was withdrawn" {
  set_time_limit(5m)
  is_followed = each(false, true)
  two_worlds.run(play_spring, worlds => {
    (ann, bo, keeper, office) = (member("ann"), member("bo"), greenkeeper(), secretary())
    _ = worlds.secretly(
      owner: ann,
      outsiders: [bo, keeper, office],
      () => ann.post_call(first_vote(in_april([(6, 50), (20, 10), (27, 40)]))),
    )
    cast(bo, 1, in_april([(6, 10)]))
    keeper.send(Server.ballots.withdraw(1, "Frost"))
    if is_followed { open_another() }
    skip_the_voting([ann, bo, keeper, office])
    try_the_desk([bo, keeper, office])
  })
}

// 13 September wins in both worlds, but the costs and the turnout differ, and only one has a tie.
test "a ballot with fewer than five papers tells others only which date won" {
  set_time_limit(5m)
  (alone, tying) = (in_september([(6, 70), (20, 30)]), in_september([(6, 10)]))
  two_worlds.run(play, worlds => {
    (ann, others) = (member("ann"), ["bo", "cy", "di"].map(name => member(name)))
    outsiders = [member("ed"), greenkeeper(), secretary()]
    open_ballot(secretary(), light_tining())
    _ = worlds.secretly_either(
      owner: ann,
      outsiders,
      () => ann.post_call(first_vote(alone)),
      () => {
        for other in others { cast(other, 1, tying) }
        ann.post_call(first_vote(tying))
      },
    )
    skip_the_voting(outsiders + [ann])
    try_the_desk(outsiders)
  })
}

// 6 September wins in both worlds, and the amendment then credits 100 to Cy or 30 to Bo.
test "amending a small ballot tells nobody whose paper it credits, or by how much" {
  set_time_limit(5m)
  (cys, bos) = (in_september([(16, 100)]), in_september([(11, 30), (18, 70)]))
  is_followed = each(false, true)
  two_worlds.run(play_autumn, worlds => {
    (bo, cy, keeper, office) = (member("bo"), member("cy"), greenkeeper(), secretary())
    outsiders = [member("ann"), member("di"), member("ed"), keeper, office]
    _ = worlds.secretly_either(
      owner: cy,
      outsiders,
      () => cy.post_call(first_vote(cys)),
      () => bo.post_call(first_vote(bos)),
    )
    skip_the_voting(outsiders + [cy])
    amend(keeper, starting(september(8)), reason: "Waterlogged greens")
    if is_followed {
      open_another()
      amend(office, :called_off)
    }

    try_the_desk([keeper, office])
  })
}

// The costs are 50 and 0 in both worlds, but the amended period holds 50 points or only 40.
test "with five papers, an amendment tells nobody the total for its period" {
  set_time_limit(5m)
  (seventh, eighth) = (in_september([(7, 10)]), in_september([(8, 10)]))
  two_worlds.run(play_autumn, worlds => {
    (ann, keeper, office) = (member("ann"), greenkeeper(), secretary())
    others = ["bo", "cy", "di", "ed"].map(name => member(name))
    for other in others { cast(other, 1, eighth) }
    _ = worlds.secretly_either(
      owner: ann,
      outsiders: [others[0], keeper, office],
      () => ann.post_call(first_vote(eighth)),
      () => ann.post_call(first_vote(seventh)),
    )
    skip_the_voting([ann, others[0], keeper, office])
    amend(keeper, starting(september(8)))
    try_the_desk([keeper, office])
  })
}

// Both papers charge each date the same, since those costs are meant to be public.
test "after closing, nobody else can tell which days Ann chose" {
  set_time_limit(5m)
  two_worlds.run(play_spring, worlds => {
    (ann, bo) = (member("ann"), member("bo"))
    outsiders = [bo, greenkeeper(), secretary()]
    _ = worlds.secretly_either(
      owner: ann,
      outsiders,
      () => ann.post_call(first_vote(in_april([(6, 50), (20, 10), (27, 40)]))),
      () => ann.post_call(first_vote(in_april([(7, 25), (8, 25), (17, 10), (30, 40)]))),
    )
    cast(bo, 1, in_april([(6, 10)]))
    skip_the_voting(outsiders + [ann])
    open_another()
    try_the_desk(outsiders)
  })
}

test "after closing, nobody can tell whether it was Ann or Bo who voted and was credited" {
  set_time_limit(5m)
  two_worlds.run(play_spring, worlds => {
    (ann, bo, voting) =
      (member("ann"), member("bo"), first_vote(in_april([(6, 50), (20, 10), (27, 40)])))
    outsiders = [member("cy"), greenkeeper(), secretary()]
    _ = worlds.secretly_either(
      owner: ann,
      outsiders,
      () => ann.post_call(voting),
      () => bo.post_call(voting),
    )
    skip_the_voting(outsiders + [ann])
    open_another()
    try_the_desk(outsiders)
  })
}

// Five papers are left in both worlds, so the notice gives the turnout.
test "after closing, there's no trace of a paper that was revised or taken back" {
  set_time_limit(5m)
  two_worlds.run(play_spring, worlds => {
    (ann, bo) = (member("ann"), member("bo"))
    others = ["cy", "di", "ed", "flo"].map(name => member(name))
    for other in others { cast(other, 1, in_april([(13, 10)])) }
    outsiders = [others[0], greenkeeper(), secretary()]
    _ = worlds.secretly_either(
      owner: ann,
      outsiders,
      () => {
        cast(bo, 1, in_april([(20, 100)]))
        cast(bo, 1, blank_paper)
        cast(ann, 1, in_april([(27, 100)]))
        ann.post_call(Server.voting.save(1, Edit.of(in_april([(27, 100)]), in_april([(6, 30)]))))
      },
      () => ann.post_call(first_vote(in_april([(7, 30)]))),
    )
    skip_the_voting(outsiders + [ann])
    try_the_desk(outsiders)
  })
}

test "counting a practice ballot early, and clearing it, don't tell which days Ann chose" {
  set_time_limit(5m)
  two_worlds.run(play, worlds => {
    (ann, keeper, office) = (member("ann"), greenkeeper(), secretary())
    load_and_count_sample()
    open_ballot(keeper, spring())
    _ = worlds.secretly_either(
      owner: ann,
      outsiders: [keeper, office],
      () => ann.post_call(Server.voting.save(4, Edit.of(blank_paper, in_april([(6, 30)])))),
      () => ann.post_call(Server.voting.save(4, Edit.of(blank_paper, in_april([(7, 30)])))),
    )
    keeper.send(Server.club.count_sample_now(4))
    for reader in [ann, keeper, office] { _ = reader.send(Server.voting.numbered(4)) }
    office.send(Server.club.clear_sample())
    office.send(Server.club.load_sample())
    try_the_desk([keeper, office])
  })
}

// Goes on until a ballot that has just opened is over, and keeps these people signed in, since an
// outsider whose sign-in had ended would be refused alike in both worlds. `wait_signed_in` is too
// slow for so many runs.
fn skip_the_voting(people: [TestClient]) {
  for _ in 0..voting_time.ms() / 29m.ms() {
    move_clock(29m)
    for person in people { _ = person.send(Server.account.me()) }
  }

  wait(20m)
  expect secretary().send(Server.ballots.list()).all(ballot => ballot.stage is not :open)
}

// two_worlds can't make up these calls. A refusal is compared like any other reply.
fn try_the_desk(outsiders: [TestClient]) {
  (office, longer) = (secretary(), Terms { ..spring(), recovery_days: 20 })
  for outsider in outsiders {
    id = office.send(Server.drafts.add(spring()))
    _ = outsider.post_call(Server.drafts.change(id, Edit.of(spring(), longer)))
    _ = outsider.post_call(Server.drafts.discard(Seen.of(DraftBallot { id, terms: longer })))
    _ = outsider.post_call(Server.club.load_sample())
    _ = outsider.post_call(Server.club.count_sample_now(1))
    _ = outsider.post_call(Server.club.clear_sample())
  }
}

test "only the secretary can tell what a member's email address is" {
  set_time_limit(5m)
  two_worlds.run(play, worlds => {
    (office, bo) = (secretary(), member("bo"))
    _ = worlds.secretly_either(
      owner: office,
      outsiders: [bo, anonymous()],
      () => office.post_call(Server.people.invite("Ann", "ann@example.com", :member)),
      () => office.post_call(Server.people.invite("Ann", "amy@example.com", :member)),
    )
  })
}

// Ballot 2 is open. Ballot 1 has been amended once, so that each later amendment has the same
// shape.
fn play_second_ballot(scene: fn()) {
  play_spring(() => {
    wait(voting_time)
    amend(secretary(), starting(september(30)))
    open_another()
    scene()
  })
}

// This is called for each of two members, on one server.
fn set_up_users(name: Str) -> Customer {
  (voter, signed_out, office) = (member(name), joined("old-{name}"), secretary())
  expect signed_out.post("/_calls/sign_out", "").status() == 204
  (keeper, _) = invited("keeper-{name}", :greenkeeper)
  (leaver, leaver_id) = invited("left-{name}", :secretary)
  applicant = joined("new-{name}")
  office.send(Server.people.invite("asked-{name}", "asked-{name}@example.com", :member))

  // The test copies these calls, which it couldn't make up.
  posted = keeper.send(Server.ballots.list())
  (number, terms) = (posted.size, posted[0].terms)
  if posted.any(ballot => ballot.stage is :counted(_)) {
    amend(keeper, starting(september(number)))
  }

  _ = drafted(keeper, Terms { ..terms, tie_rule: :latest })
  keeper.send(Server.ballots.withdraw(number, "Frost"))
  open_ballot(keeper, terms)
  cast(voter, number + 1, in_april([(6, 10)]))

  Customer {
    people: [voter],
    staff: [copy office, copy keeper],
    staff_only: [
      "/_calls/people/*", "/_calls/drafts/*", "/_calls/amendments/*", "/_calls/ballots/withdraw",
      "/_calls/club/rename", "/_calls/club/load_sample", "/_calls/club/count_sample_now",
      "/_calls/club/clear_sample",
    ],
    refused: [
      (signed_out, "/_calls/account/me"),
      (applicant, only_once_admitted),
      (keeper, not_for_the_greenkeeper),
    ],
    leavers: [(leaver, office.new_call(Server.people.set_disabled(leaver_id, true)))],
  }
}

// What a role may use follows `except`, so that a route that's added later is refused too.
const only_once_admitted = "/_calls/* except /_calls/account/* /_calls/reset/* /_calls/club/about /_calls/session /_calls/sign_out"

const not_for_the_greenkeeper = """
  {only_once_admitted} /_calls/ballots/* /_calls/drafts/* /_calls/voting/latest
  /_calls/voting/numbered /_calls/club/count_sample_now /_calls/amendments/*
  """
