import tasks
import test_tabs { css }
import time { Date }
import server/private_rows { Private }
import server/scenarios { Reply, TestClient, kill, start, stored_rows, wait }
import ../share/paper { Mark, Paper }
import ../share/terms { Terms }
import ./ballots { Notice }
import ./club
import ./count { Totals }
import ./helpers/clients { five_members, greenkeeper, invited, member, secretary, wait_signed_in }
import ./helpers/fixtures {
  april, autumn, blank_paper, in_april, in_september, light_tining, september, spring, voting_time,
}
import ./helpers/scenes { play_spring }
import ./helpers/steps {
  ann_and_bo_vote, cast, first_vote, load_and_count_sample, open_another, open_ballot, own,
  saved_costs,
}
import ./helpers/tabs { rows }
import ./main { play }
import ./people
import ./points
import ./state { SavedPaper }
import ./voting

with scenarios

fn notice(reader: TestClient, number: Int = 1) -> Notice? {
  :counted(found) = reader.send(Server.voting.numbered(number)).ballot.stage else return none
  found
}

fn totals(reader: TestClient) -> Totals { notice(reader)?.totals else panic("none are shown") }

test "at closing, each member's last paper is counted" {
  play_spring(() => {
    (ann, bo) = (member("ann"), member("bo"))
    cast(ann, 1, in_april([(20, 100)]))
    cast(ann, 1, in_april([(6, 40), (13, 25), (27, 35)]))
    cast(bo, 1, in_april([(20, 10), (28, 15)]))
    wait_signed_in(voting_time - 1m, [bo])
    expect notice(secretary()) is none
    wait(1m)
    expect saved_costs() == [65, 35, 50] and notice(bo)?.winner == april(12)
  })
}

test "each of forty members' papers is counted once" {
  set_time_limit(2m)
  play_spring(() => {
    // No two papers are alike, so one that's lost can't be made up for by one that's repeated.
    for n in 1..=40 {
      cast(member("golfer{n}"), 1, in_april([(6, n), (13, 1), (20, 50 - n), (27, 25)]))
    }

    wait(voting_time)
    office = secretary()
    expect totals(office).charges.map(charge => charge.cost) == [820 + 40, 40 + 1180, 1000]
    expect notice(office)?.winner == april(5) and totals(office).papers == 40
  })
}

test "a count finds thousands of papers, and none from the ballots on either side" {
  set_time_limit(2m)
  var db = State {}
  for number in [1, 2, 3, 20] {
    db.ballots.insert(number, Ballot { terms: spring(), stage: :open })
    for n in 0..2500 {
      marks = in_april([(6, number), (27, 1 + n % 50)])
      db.papers.insert((number, "golfer {n}"), Private("golfer {n}", SavedPaper { marks }))
    }
  }

  count_ballot(edit db, 2)
  expect db.ballots.get(2)?.stage is some(:counted(outcome))
    and outcome.totals() is some(saved)
    and saved.charges.map(charge => charge.cost) == [2 * 2500, 0, 50 * 1275]
    and saved.papers == 2500
}

test "a ballot that closes while the server is down is counted when it starts" {
  play_spring(() => {
    ann = member("ann")
    cast(ann, 1, in_april([(6, 40)]))
    kill()
    wait(voting_time + 2h)
    start([])
    wait(1s)
    expect saved_costs() == [40, 0, 0]
  })
}

test "of the papers that race the closing time, just those that were accepted are counted" {
  play_spring(() => {
    wait(voting_time - 5m)
    voters = ["ann", "bo", "cy", "di"].map(name => member(name))
    wait(fixtures.closing() - Clock.now() - 3ms)
    simulate(only: [], () => {
      accepted = tasks.map_index(voters.size, i => {
        wait(1ms * i)
        if voters[i].post_call(first_vote(in_april([(6, 1 << i)]))).status() == 200 {
          1 << i
        } else {
          0
        }
      })

      wait(5s)
      expect saved_costs() == [accepted.sum(), 0, 0]
    })
  })
}

test "disabling a member doesn't take their paper out of the count" {
  play_spring(() => {
    (ann, ann_id) = invited("ann")
    cast(ann, 1, in_april([(6, 40)]))
    secretary().send(Server.people.set_disabled(ann_id, true))
    wait(voting_time)
    expect saved_costs() == [40, 0, 0]
  })
}

test "giving a member another role costs them neither their paper nor their credit" {
  play_spring(() => {
    ((ann, ann_id), office) = (invited("ann"), secretary())
    cast(ann, 1, in_april([(6, 40), (20, 15), (27, 30)]))
    office.send(Server.people.set_role(ann_id, each(:applicant, :greenkeeper, :secretary)))
    wait_signed_in(voting_time, [ann, office])
    expect saved_costs() == [40, 15, 30]

    office.send(Server.people.set_role(ann_id, :member))
    open_another()
    expect own(ann, 2).allowance == 115
  })
}

test "an earlier ballot's papers aren't counted again" {
  play_spring(() => {
    (ann, _) = ann_and_bo_vote()
    wait_signed_in(voting_time, [ann])
    open_another()
    cast(ann, 2, in_april([(20, 7)]))
    wait(voting_time + 1m)
    expect saved_costs(2) == [0, 7, 0]
  })
}

test "a notice lists the dates in order, each with its own cost, however they were entered" {
  play(() => {
    office = secretary()
    open_ballot(office, Terms {
      ..spring(),
      starts: [april(26), april(5), april(12)],
      tie_rule: :latest,
    })

    for voter in five_members() { cast(voter, 1, in_april([(6, 2), (20, 2), (27, 6)])) }
    wait_signed_in(voting_time, [office])
    expect totals(office).charges.map(charge => (charge.start.day, charge.cost))
      == [(5, 10), (12, 10), (26, 30)]
    expect notice(office)?.winner == april(12)
  })
}

test "a withdrawn ballot is never counted" {
  play_spring(() => {
    secretary().send(Server.ballots.withdraw(1, "Frost"))
    wait(voting_time + 1h)
    expect notice(secretary()) is none
  })
}

test "a ballot can't be withdrawn once it has closed" {
  play_spring(() => {
    wait(voting_time)
    expect secretary().send(Server.ballots.withdraw(1, "I don't like it")) fails e
      and e.message.contains("Voting has closed")
  })
}

test "the totals are given only from five papers up, and a cleared paper isn't one" {
  play(() => {
    (office, voters) = (secretary(), five_members())
    open_ballot(office, light_tining())
    for voter in voters { cast(voter, 1, in_september([(6, 70), (20, 30)])) }
    is_one_cleared = each(false, true)
    if is_one_cleared { cast(voters[0], 1, []) }
    wait_signed_in(voting_time, [office])
    if is_one_cleared {
      expect notice(office) == Notice { winner: september(13), totals: none }
    } else {
      expect notice(office)?.winner == september(13) and totals(office).papers == 5
      expect totals(office).charges.map(charge => charge.cost) == [350, 0, 150]
    }
  })
}

test "a small ballot's notice has only its winner, whether it's real or practice" {
  (turnout, paper, winner) = each(
    (1, in_september([(6, 70), (20, 30)]), 13),
    (1, in_september([(6, 10)]), 13),
    (4, in_september([(6, 70), (20, 30)]), 13),
    (0, blank_paper, 6),
  )
  is_practice = each(false, true)
  play(() => {
    (keeper, office, voters) = (greenkeeper(), secretary(), five_members())
    if is_practice { load_and_count_sample() }

    open_ballot(keeper, light_tining())
    number = if is_practice { 4 } else { 1 }
    for voter in voters[..turnout] { cast(voter, number, paper) }
    if is_practice {
      keeper.send(Server.club.count_sample_now(number))
    } else {
      wait_signed_in(voting_time, [keeper, office, voters[4]])
    }

    for reader in [keeper, office, voters[4]] {
      expect notice(reader, number) == Notice { winner: september(winner), totals: none }
    }
  })
}

// ## Through the page

test "at closing, the paper on a member's screen gives way to the notice" with test_tabs {
  play_spring(() => {
    voters = five_members()
    for voter in voters { cast(voter, 1, in_april([(6, 6), (13, 5), (27, 10)])) }
    wait_signed_in(voting_time - 1m, voters[..1])
    tab = voters[0].open_tab("/")
    expect tab.is_visible("Save my paper")
    wait(65s)
    expect not tab.is_visible("Save my paper")
    expect tab.texts(css(".chosen")) == ["Monday 12 April 2027"]
    expect tab.has_text(css(".recovery"), "10 days")
      and tab.has_text(css(".recovery"), "Thursday 22 April")
    expect tab.has_text(css(".closing"), "closed on Wednesday 3 March 2027 at 10:00 AM, 5 papers")
    expect rows(tab, 3) == [
      "Mon 5 Apr | 5 Apr – 14 Apr | 55",
      "Mon 12 Apr chosen | 12 Apr – 21 Apr | 25",
      "Mon 26 Apr | 26 Apr – 5 May | 50",
    ]
    expect [1, 2, 3].map(
      row => tab.attribute(css("tr:nth-child({row}) .track rect"), "width") else ""
    ) == ["100", "45", "90"]
    expect tab.is_visible("Monday 12 April, being the least costly at 25 points, is duly chosen.")
  })
}

test "beside the notice, each member sees what became of their own days" with test_tabs {
  play_spring(() => {
    (ann, bo) = ann_and_bo_vote()
    wait_signed_in(voting_time, [ann, bo])
    tab = ann.open_tab("/")
    expect tab.is_visible("25 points credited")
      and tab.has_text(css(".own-result"), "25 of the 90 points")
    expect tab.texts(css(".own-result .badge")) == ["Smooth", "Spoiled", "Smooth"]
    expect tab.texts(css(".own-result .number")) == ["30", "25", "35"]
    expect bo.open_tab("/").is_visible("All your days are safe")
    expect secretary().open_tab("/").is_visible("You didn't vote in this ballot")
    expect greenkeeper().open_tab("/").count(css(".own-result")) == 0
  })
}

test "the notice gives the turnout, and says when the tie rule has decided" with test_tabs {
  play_spring(() => {
    for voter in five_members() { cast(voter, 1, in_april([(6, 9), (20, 2), (27, 2)])) }
    wait(voting_time)
    tab = secretary().open_tab("/")
    expect tab.has_text(css(".closing"), "5 papers having been returned")
    expect tab.has_text(
      css(".verdict"),
      "With 2 dates tied at 10 points, the earliest of them, Monday 12 April,",
    )
  })
}

test "the notice says when the latest date has won a tie" with test_tabs {
  play(() => {
    open_ballot(greenkeeper(), Terms { ..autumn(), tie_rule: :latest })
    for voter in five_members() { cast(voter, 1, in_september([(7, 10), (21, 10)])) }
    wait(voting_time)
    expect secretary().open_tab("/").texts(css(".verdict")) == [
      "With 2 dates tied at 50 points, the latest of them, Monday 13 September, is duly chosen, under the rule that was fixed when voting opened.",
    ]
  })
}

fn on(day: Str) -> Date { Date.parse(day) else panic("not a date") }

test "recovery runs over New Year and over a leap day" with test_tabs {
  play(() => {
    open_ballot(greenkeeper(), Terms { ..autumn(), starts: [on("2027-12-27"), on("2028-02-21")] })
    voters = five_members()
    for day in ["2028-01-06", "2028-03-02"] {
      expect cast(voters[0], 1, [Mark { day: on(day), points: 1 }]) fails e
        and e.message.contains("only go on days")
    }

    paper: Paper = [
      Mark { day: on("2028-01-05"), points: 30 },
      Mark { day: on("2028-02-29"), points: 20 },
      Mark { day: on("2028-03-01"), points: 15 },
    ]
    for voter in voters { cast(voter, 1, paper) }
    wait_signed_in(voting_time, voters)
    tab = voters[0].open_tab("/")
    expect tab.texts(css(".figure")) == ["150", "175"]
    expect tab.texts(css(".chosen")) == ["Monday 27 December 2027"]
    expect tab.has_text(css(".recovery"), "true again on Thursday 6 January")
    expect voters.all(voter => voter.send(Server.points.statement()).carried == 30)
  })
}

test "the notice doesn't show the greenkeeper the only voter's points" with test_tabs {
  play(() => {
    keeper = greenkeeper()
    open_ballot(keeper, light_tining())
    cast(member("ann"), 1, in_september([(6, 70), (20, 30)]))
    wait_signed_in(voting_time, [keeper])
    tab = keeper.open_tab("/")
    expect tab.texts(css(".chosen")) == ["Monday 13 September 2027"]
    expect tab.has_text(css(".closing"), "closed on Wednesday 3 March 2027 at 10:00 AM. Each")
    expect tab.texts(css(".figure")) == [] and tab.count(css(".verdict")) == 0
    expect tab.is_visible("The costs are withheld because fewer than five papers were returned.")
  })
}
