import tasks
import server/scenarios { TestClient, kill, start, wait }
import ./ballots { Notice }
import ./fixtures { april }
import ./people { member, secretary }
import ./voting { first_vote, play_spring, vote }

with scenarios

fn notice(reader: TestClient) -> Notice? {
  :counted(found) = reader.send(Server.ballots.one(1)).stage else return none
  found
}

fn costs(reader: TestClient) -> List<Int> {
  (notice(reader) else panic("it isn't counted")).charges.map(charge => charge.cost)
}

test "at closing, each member's last paper is counted" {
  play_spring(() => {
    (ann, bo) = (member("ann"), member("bo"))
    vote(ann, 1, [(20, 100)])
    vote(ann, 1, [(6, 40), (13, 25), (27, 35)])
    vote(bo, 1, [(20, 10), (28, 15)])
    wait(59m)
    expect notice(secretary()) is none
    wait(1m)
    expect costs(bo) == [65, 35, 50] and notice(bo)?.winner.start == april(12)
  })
}

test "a ballot that closes while the server is down is counted when it starts" {
  play_spring(() => {
    ann = member("ann")
    vote(ann, 1, [(6, 40)])
    kill()
    wait(3h)
    start([])
    wait(1s)
    expect costs(ann) == [40, 0, 0]
  })
}

test "of the papers that race the closing time, just those that were accepted are counted" {
  play_spring(() => {
    voters = ["ann", "bo", "cy", "di"].map(name => member(name))
    wait(fixtures.closing() - Clock.now() - 3ms)
    simulate(only: [], () => {
      accepted = tasks.map_index(voters.size, i => {
        wait(1ms * i)
        if voters[i].post_call(first_vote([(6, 1 << i)])).status() == 200 { 1 << i } else { 0 }
      })

      wait(5s)
      expect costs(voters[0]) == [accepted.sum(), 0, 0]
    })
  })
}

test "a withdrawn ballot is never counted" {
  play_spring(() => {
    secretary().send(Server.ballots.withdraw(1, "Frost"))
    wait(2h)
    expect notice(secretary()) is none
  })
}

test "a ballot can't be withdrawn once it has closed" {
  play_spring(() => {
    wait(1h)
    expect secretary().send(Server.ballots.withdraw(1, "I don't like it")) fails e
      and e.message.contains("Voting has closed")
  })
}

test "the number of papers is given only from five up, and a cleared paper isn't one" {
  play_spring(() => {
    voters = ["ann", "bo", "cy", "di", "ed"].map(name => member(name))
    for voter in voters { vote(voter, 1, [(6, 1)]) }
    is_one_cleared = each(false, true)
    if is_one_cleared { vote(voters[0], 1, []) }
    wait(1h)
    expect notice(voters[0]) is some(found)
      and found.turnout == if is_one_cleared { none } else { 5 }
  })
}
