import tasks
import server/scenarios { TestClient, anonymous, kill, start, stored_rows, wait }
import ../share/period { Period, RecoveryDays }
import ./account { joined }
import ./allowance { open_another }
import ./closing { saved_costs }
import ./drafts { drafted }
import ./fixtures { autumn, in_september, march, september, voting_time }
import ./main { play }
import ./people { greenkeeper, member, secretary }
import ./voting { cast, play_autumn, saved_paper }
import ./club

with scenarios

pub fn starting(day: Date, days: RecoveryDays = 10) -> Plan { :aerate(Period { start: day, days }) }

pub fn as_it_stands(keeper: TestClient, number: Int = 1) -> Seen<Standing> {
  Seen.of(keeper.send(Server.amendments.standing(number)))
}

pub fn amend(keeper: TestClient, plan: Plan, reason: Reason = "Rain", number: Int = 1) {
  keeper.send(Server.amendments.post(as_it_stands(keeper, number), Proposal { plan, reason }))
}

// The costs are 160 and 270, so 6 September wins, and the credits are 60, 30, 0, 50 and 20.
const five_papers: [[(Int, Int)]] = [
  [(7, 60), (21, 40)],
  [(11, 30), (18, 70)],
  [(16, 100)],
  [(8, 50), (22, 50)],
  [(6, 20), (17, 10)],
]

pub const five_names: [Str] = ["ann", "bo", "cy", "di", "ed"]

// Plays a scene that begins once the autumn ballot has been counted. It's given the greenkeeper and
// the five members.
pub fn play_counted(scene: fn(TestClient, [TestClient])) {
  play_autumn(() => {
    (keeper, voters) = (greenkeeper(), five_names.map(name => member(name)))
    for i, voter in voters { cast(voter, 1, in_september(five_papers[i])) }
    wait(voting_time + 1m)
    scene(keeper, voters)
  })
}

fn listed(reader: TestClient, number: Int = 1) -> List<(Plan, Text)> {
  :counted(notice) = reader.send(Server.voting.numbered(number)).ballot.stage else return []
  notice.amendments.map(amendment => (amendment.plan, amendment.reason))
}

test "every amendment is kept, the latest stands, and no paper or cost changes" {
  play_counted((keeper, voters) => {
    posted: List<(Plan, Text)> = [
      (starting(september(8)), "Waterlogged greens"),
      (starting(september(8), days: 14), "Slow to heal"),
      (:called_off, "The machine broke"),
      (starting(september(6)), "It's mended"),
    ]
    for i, (plan, reason) in posted {
      amend(if i % 2 == 0 { keeper } else { secretary() }, plan, reason: reason)
      expect as_it_stands(keeper).value.plan == plan
    }

    kill()
    start([])
    expect listed(voters[0]) == posted and saved_costs() == [160, 270]
    for i, voter in voters { expect saved_paper(voter, 1) == in_september(five_papers[i]) }
  })
}

test "a member, an applicant and a visitor can't amend" {
  play_counted((keeper, voters) => {
    calling_off = Proposal { plan: :called_off, reason: "Rain" }
    amending = Server.amendments.post(as_it_stands(keeper), calling_off)
    for other in [copy voters[0], joined("mal")] {
      expect other.send(amending) fails e and e.kind is :forbidden
      expect as_it_stands(other) fails e and e.kind is :forbidden
    }

    expect anonymous().send(amending) fails e and e.kind is :signed_out
    expect listed(keeper).is_empty()
  })
}

test "an open or a withdrawn ballot can't be amended" {
  play_counted((keeper, _) => {
    forged = Seen.of(Standing { ..as_it_stands(keeper).value, number: 2 })
    amending = Server.amendments.post(forged, Proposal { plan: :called_off, reason: "Rain" })
    expect keeper.send(amending) fails e and e.kind is :not_found
    open_another()
    if each(false, true) { keeper.send(Server.ballots.withdraw(2, "Frost")) }
    expect keeper.send(amending) fails e
      and e.message == "Only a ballot that has been counted can be amended."
    expect stored_rows("amendments").is_empty()
  })
}

test "a reason has 1 to 300 characters, and recovery takes 1 to 42 days" {
  play_counted((keeper, _) => {
    for (reason, days, status) in [
      (Text(" "), 10, 400),
      ("é".repeat(301), 10, 400),
      (Text("Rain"), 0, 400),
      (Text("Rain"), 43, 400),
      ("é".repeat(300), 1, 200),
      (Text("Rain"), 42, 200),
    ] {
      valid = Proposal { plan: starting(september(8), days: 37), reason: "REASON" }
      call = keeper.new_call(Server.amendments.post(as_it_stands(keeper), valid))
      body = call.body.replace("REASON", reason).replace(":37", ":{days}").utf8_lossy()
      expect keeper.post("/_calls/amendments/post", body).status() == status
    }

    expect listed(keeper).map(it => it.0)
      == [starting(september(8), days: 1), starting(september(8), days: 42)]
  })
}

test "the work can start on any day after closing, by the club's clock, even one that's past" {
  (utc_offset, closing_day): (Duration, Int) = each((0s, 3), (14h, 4), (-11h, 2))
  play(() => {
    keeper = greenkeeper()
    _ = keeper.send(Server.drafts.open_voting(drafted(keeper, autumn()), utc_offset))
    wait(240h)
    expect amend(keeper, starting(march(closing_day))) fails e
      and e.message == "The work has to start after the ballot's closing day."
    amend(keeper, starting(march(closing_day + 1)))
    expect listed(keeper).size == 1
  })
}

test "an amendment that changes nothing is refused" {
  play_counted((keeper, _) => {
    expect amend(keeper, starting(september(6))) fails e and e.message.contains("already stand")
    amend(keeper, :called_off)
    expect amend(keeper, :called_off) fails e and e.message.contains("already called off")
    amend(keeper, starting(september(8)))
    expect amend(keeper, starting(september(8))) fails e and e.message.contains("already stand")
    expect listed(keeper).size == 2
  })
}

test "one that was written before another was posted is refused, even if that was then undone" {
  play_counted((keeper, _) => {
    moving = Proposal { plan: starting(september(13)), reason: "Rain" }
    late = Server.amendments.post(as_it_stands(secretary()), moving)
    for plan in [starting(september(8)), starting(september(6))] {
      amend(keeper, plan)
      expect secretary().send(late) fails e and e.code == "changed_elsewhere"
    }

    expect listed(keeper).size == 2
  })
}

test "of several amendments that are sent at once, only one is posted" {
  play_counted((keeper, _) => {
    (officers, seen) = ([keeper, secretary(), keeper], as_it_stands(keeper))
    simulate(only: [], () => {
      replies = tasks.map_index(3, i => {
        moving = Proposal { plan: starting(september(7 + i)), reason: "Rain" }
        officers[i].post_call(Server.amendments.post(seen, moving))
      })

      first = replies.find_where(reply => reply.status() == 200) else panic("none was posted")
      expect replies.count(reply => reply.status() == 200) == 1
      expect listed(keeper).map(it => it.0) == [starting(september(7 + first))]
    })
  })
}

test "clearing the sample leaves no amendment behind" {
  play(() => {
    office = secretary()
    office.send(Server.club.load_sample())
    for number in [1, 2] { amend(office, :called_off, number: number) }
    expect listed(office, number: 2).size == 1
    office.send(Server.club.clear_sample())
    expect stored_rows("amendments").is_empty()
  })
}
