import server/scenarios { TestClient, kill, start, wait }
import ./drafts { drafted, open_ballot }
import ./fixtures { in_september, september, spring, voting_time }
import ./people { member, secretary }
import ./points
import ./voting { cast, own, play_autumn, play_spring, vote }
import ../share/terms { Terms }
import ./ballots { Notice }

with scenarios

// Opens a ballot on the same dates, which closes in an hour.
pub fn open_another() {
  open_ballot(secretary(), Terms { ..spring(), closes_at: Clock.now() + voting_time })
}

fn held(voter: TestClient, number: Int) -> Int { own(voter, number).allowance }

// Returns Ann and Bo. 12 April will win, which spoils 25 of her points and none of his.
pub fn ann_and_bo_vote() -> (TestClient, TestClient) {
  (ann, bo) = (member("ann"), member("bo"))
  vote(ann, 1, [(6, 30), (13, 25), (27, 35)])
  vote(bo, 1, [(28, 15)])
  (ann, bo)
}

test "spoiled points can be spent in the next ballot, but unspent ones can't" {
  play_spring(() => {
    (ann, bo) = ann_and_bo_vote()
    wait(voting_time)
    open_another()
    expect held(ann, 1) == 100 and held(ann, 2) == 125 and held(bo, 2) == 100
    vote(ann, 2, [(6, 125)])
    expect vote(ann, 2, [(6, 126)]) fails e and e.message.contains("you hold 125")
    expect vote(bo, 2, [(6, 101)]) fails e and e.message.contains("you hold 100")
  })
}

test "a credit lasts for one ballot, whether or not it's spent" {
  play_spring(() => {
    (ann, _) = ann_and_bo_vote()
    wait(voting_time)
    open_another()
    if each(true, false) { vote(ann, 2, [(6, 125)]) }
    wait(voting_time + 1m)
    open_another()
    expect held(ann, 3) == 100
  })
}

test "carried points that are spoiled again are carried again" {
  play_spring(() => {
    (ann, bo) = ann_and_bo_vote()
    wait(voting_time)
    open_another()
    vote(ann, 2, [(13, 125)])
    for rival in [bo, member("cy")] { vote(rival, 2, [(27, 100)]) }
    wait(voting_time + 1m)
    open_another()
    expect held(ann, 3) == 225
  })
}

test "the only paper is credited, though the costs are withheld" {
  play_autumn(() => {
    ann = member("ann")
    cast(ann, 1, in_september([(12, 60), (16, 40)]))
    wait(voting_time)
    expect ann.send(Server.ballots.list())[0].stage
      == :counted(Notice { winner: september(13), totals: none })
    expect ann.send(Server.points.statement()).entries[0].credited == 40
    open_another()
    expect held(ann, 2) == 140
  })
}

test "a withdrawn ballot neither uses up a credit nor adds to it" {
  play_spring(() => {
    (ann, _) = ann_and_bo_vote()
    wait(voting_time)
    open_another()
    vote(ann, 2, [(13, 125)])
    secretary().send(Server.ballots.withdraw(2, "Frost"))
    open_another()
    expect held(ann, 3) == 125
  })
}

test "a ballot that would close in three seconds can't wipe out a credit" {
  play_spring(() => {
    (ann, _) = ann_and_bo_vote()
    wait(voting_time)
    brief = drafted(secretary(), Terms { ..spring(), closes_at: Clock.now() + 3s })
    _ = secretary().post_call(Server.drafts.open_voting(brief, 0s))
    wait(10s)
    expect ann.send(Server.points.statement()).carried == 25
  })
}

test "points are credited once, even if the server crashes or its disk fails at closing" {
  play_spring(() => {
    (ann, _) = ann_and_bo_vote()
    wait(fixtures.closing() - Clock.now() - 1s)
    simulate(() => wait(2s))
    kill()
    start([])
    wait(2m)
    open_another()
    expect held(ann, 2) == 125
  })
}
