import tasks
import server/scenarios { TestClient, kill, start, wait }
import ../share/terms { Terms }
import ./amendments { Proposal }
import ./ballots { Notice }
import ./drafts
import ./helpers/clients { member, secretary, signed_in, wait_signed_in }
import ./helpers/fixtures { in_april, in_september, march, september, spring, voting_time }
import ./helpers/scenes { play_autumn, play_counted, play_spring }
import ./helpers/steps {
  amend, ann_and_bo_vote, as_it_stands, cast, drafted, open_another, own, saved_costs, starting,
}
import ./points

with scenarios

fn held(voter: TestClient, number: Int) -> Int { own(voter, number).allowance }

test "spoiled points can be spent in the next ballot, but unspent ones can't" {
  play_spring(() => {
    (ann, bo) = ann_and_bo_vote()
    wait_signed_in(voting_time, [ann, bo])
    open_another()
    expect held(ann, 1) == 100 and held(ann, 2) == 125 and held(bo, 2) == 100
    cast(ann, 2, in_april([(6, 125)]))
    expect cast(ann, 2, in_april([(6, 126)])) fails e and e.message.contains("you hold 125")
    expect cast(bo, 2, in_april([(6, 101)])) fails e and e.message.contains("you hold 100")
  })
}

test "a credit lasts for one ballot, whether or not it's spent" {
  play_spring(() => {
    (ann, _) = ann_and_bo_vote()
    wait_signed_in(voting_time, [ann])
    open_another()
    if each(true, false) { cast(ann, 2, in_april([(6, 125)])) }
    wait_signed_in(voting_time + 1m, [ann])
    open_another()
    expect held(ann, 3) == 100
  })
}

test "carried points that are spoiled again are carried again" {
  play_spring(() => {
    (ann, bo) = ann_and_bo_vote()
    wait_signed_in(voting_time, [ann, bo])
    open_another()
    cast(ann, 2, in_april([(13, 125)]))
    for rival in [bo, member("cy")] { cast(rival, 2, in_april([(27, 100)])) }
    wait_signed_in(voting_time + 1m, [ann])
    open_another()
    expect held(ann, 3) == 225
  })
}

test "the only paper is credited, though the costs are withheld" {
  play_autumn(() => {
    ann = member("ann")
    cast(ann, 1, in_september([(12, 60), (16, 40)]))
    wait_signed_in(voting_time, [ann])
    expect ann.send(Server.ballots.list())[0].stage
      == :counted(Notice { winner: september(13), totals: none })
    expect ann.send(Server.points.statement()).entries[0].credited == 40
    open_another()
    expect held(ann, 2) == 140
  })
}

test "a withdrawn ballot neither uses up a credit nor adds to it" {
  play_spring(() => {
    (ann, _) = ann_and_bo_vote()
    wait_signed_in(voting_time, [ann])
    open_another()
    cast(ann, 2, in_april([(13, 125)]))
    secretary().send(Server.ballots.withdraw(2, "Frost"))
    open_another()
    expect held(ann, 3) == 125
  })
}

test "a ballot that would close in three seconds can't wipe out a credit" {
  play_spring(() => {
    (ann, _) = ann_and_bo_vote()
    wait_signed_in(voting_time, [ann])
    brief = drafted(secretary(), Terms { ..spring(), closes_at: Clock.now() + 3s })
    _ = secretary().post_call(Server.drafts.open_voting(brief, 0s, :real))
    wait(10s)
    expect ann.send(Server.points.statement()).carried == 25
  })
}

test "points are credited once, even if the server crashes or its disk fails at closing" {
  play_spring(() => {
    _ = ann_and_bo_vote()
    wait(fixtures.closing() - Clock.now() - 1s)
    simulate(() => wait(2s))
    kill()
    start([])
    wait(2m)
    open_another()
    expect held(signed_in("ann"), 2) == 125
  })
}

// ## Amendments

fn credits(voters: [TestClient], number: Int = 1) -> List<Int> {
  voters.map(voter => {
    entries = voter.send(Server.points.statement()).entries
    entries.first_where(entry => entry.number == number)?.credited else panic("it isn't counted")
  })
}

test "each amendment replaces the credits, and only the last reaches the next ballot" {
  play_counted((keeper, voters) => {
    expect credits(voters) == [60, 30, 0, 50, 20]
    for (plan, expected) in [
      (starting(september(8)), [0, 30, 100, 50, 10]),
      (starting(september(8), days: 14), [40, 100, 100, 50, 10]),
      (Plan.called_off, [0, 0, 0, 0, 0]),
      (starting(march(4)), [0, 0, 0, 0, 0]),
      (starting(september(6)), [60, 30, 0, 50, 20]),
    ] {
      amend(keeper, plan)
      expect credits(voters) == expected
    }

    open_another()
    expect voters.map(voter => held(voter, 2)) == [160, 130, 100, 150, 120]
    wait_signed_in(voting_time + 1m, voters)
    open_another()
    expect voters.all(voter => held(voter, 3) == 100)
  })
}

test "once the next ballot has opened, an amendment moves no credit, and a paper counts in full" {
  play_counted((keeper, voters) => {
    amend(keeper, starting(september(8)))
    open_another()
    cast(voters[2], 2, in_april([(6, 200)]))
    amend(keeper, each(Plan.called_off, starting(september(20))))
    expect credits(voters) == [0, 30, 100, 50, 10]
    expect voters.map(voter => held(voter, 2)) == [100, 130, 200, 150, 110]
    wait(voting_time + 1m)
    expect saved_costs(2) == [200, 0, 0]
  })
}

test "a ballot settles the credits even if it's withdrawn" {
  play_counted((keeper, voters) => {
    is_moved_first = each(true, false)
    if is_moved_first { amend(keeper, starting(september(8))) }
    open_another()
    keeper.send(Server.ballots.withdraw(2, "Frost"))
    amend(keeper, :called_off)
    open_another()
    expect voters.map(voter => held(voter, 3))
      == if is_moved_first { [100, 130, 200, 150, 110] } else { [160, 130, 100, 150, 120] }
  })
}

test "an amendment that races the next ballot's opening moves every credit or none" {
  play_counted((keeper, voters) => {
    (office, next) = (secretary(), Terms { ..spring(), closes_at: Clock.now() + voting_time })
    opening = Server.drafts.open_voting(drafted(office, next), 0s, :real)
    calling_off = Proposal { plan: :called_off, reason: "Rain" }
    amending = Server.amendments.post(as_it_stands(keeper), calling_off)
    lead = each(-1ms, 0ms, 1ms)
    simulate(only: [], () => {
      replies = tasks.map_index(2, i => {
        wait(1ms + lead * i)
        if i == 0 { office.post_call(opening) } else { keeper.post_call(amending) }
      })

      expect replies[0].status() == 200
      expect voters.map(voter => held(voter, 2))
        == if replies[1].status() == 200 {
          [100, 100, 100, 100, 100]
        } else {
          [160, 130, 100, 150, 120]
        }
    })
  })
}
