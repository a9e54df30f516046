import tasks
import test_tabs { BrowserTab, css }
import server/scenarios { TestClient, anonymous, checkpoint, kill, start, stored_rows, wait }
import ./club
import ./drafts
import ./helpers/clients {
  five_members, five_names, greenkeeper, joined, secretary, signed_in, wait_signed_in,
}
import ./helpers/fixtures { autumn, in_september, march, september, voting_time }
import ./helpers/inbox { all_letters, only_letter, paragraphs, subject }
import ./helpers/scenes { five_papers, play_autumn, play_counted }
import ./helpers/steps {
  amend, as_it_stands, cast, drafted, open_another, own, saved_costs, saved_paper, starting,
}
import ./helpers/tabs { rows }
import ./main { play }
import ./voting

with scenarios, test_tabs

fn listed(reader: TestClient, number: Int = 1) -> List<(Plan, Text)> {
  :counted(notice) = reader.send(Server.voting.numbered(number)).ballot.stage else return []
  notice.amendments.map(amendment => (amendment.plan, amendment.reason))
}

test "every amendment is kept, the latest stands, and no paper or cost changes" {
  play_counted((keeper, voters) => {
    posted: List<(Plan, Text)> = [
      (starting(september(8)), "Waterlogged greens"),
      (starting(september(8), days: 14), "Slow to heal"),
      (:called_off, "The machine broke"),
      (starting(september(6)), "It's mended"),
    ]
    for i, (plan, reason) in posted {
      amend(if i % 2 == 0 { keeper } else { secretary() }, plan, reason: reason)
      expect as_it_stands(keeper).value.plan == plan
    }

    kill()
    start([])
    expect listed(voters[0]) == posted and saved_costs() == [160, 270]
    for i, voter in voters { expect saved_paper(voter, 1) == in_september(five_papers[i]) }
  })
}

test "a member, an applicant and a visitor can't amend" {
  play_counted((keeper, voters) => {
    calling_off = Proposal { plan: :called_off, reason: "Rain" }
    amending = Server.amendments.post(as_it_stands(keeper), calling_off)
    for other in [copy voters[0], joined("mal")] {
      expect other.send(amending) fails e and e.kind is :forbidden
      expect as_it_stands(other) fails e and e.kind is :forbidden
    }

    expect anonymous().send(amending) fails e and e.kind is :signed_out
    expect listed(keeper).is_empty()
  })
}

test "an open or a withdrawn ballot can't be amended" {
  play_counted((keeper, _) => {
    forged = Seen.of(Standing { ..as_it_stands(keeper).value, number: 2 })
    amending = Server.amendments.post(forged, Proposal { plan: :called_off, reason: "Rain" })
    expect keeper.send(amending) fails e and e.kind is :not_found
    open_another()
    if each(false, true) { keeper.send(Server.ballots.withdraw(2, "Frost")) }
    expect keeper.send(amending) fails e
      and e.message == "Only a ballot that has been counted can be amended."
    expect stored_rows("amendments").is_empty()
  })
}

test "a reason has 1 to 300 characters, and recovery takes 1 to 42 days" {
  play_counted((keeper, _) => {
    for (reason, days, status) in [
      (Text(" "), 10, 400),
      ("é".repeat(301), 10, 400),
      (Text("Rain"), 0, 400),
      (Text("Rain"), 43, 400),
      ("é".repeat(300), 1, 200),
      (Text("Rain"), 42, 200),
    ] {
      valid = Proposal { plan: starting(september(8), days: 37), reason: "REASON" }
      call = keeper.new_call(Server.amendments.post(as_it_stands(keeper), valid))
      body = call.body.replace("REASON", reason).replace(":37", ":{days}").utf8_lossy()
      expect keeper.post("/_calls/amendments/post", body).status() == status
    }

    expect listed(keeper).map(it => it.0)
      == [starting(september(8), days: 1), starting(september(8), days: 42)]
  })
}

test "the work can start on any day after closing, by the club's clock, even one that's past" {
  (utc_offset, closing_day): (Duration, Int) = each((0s, 3), (14h, 4), (-11h, 2))
  play(() => {
    var keeper = greenkeeper()
    _ = keeper.send(Server.drafts.open_voting(drafted(keeper, autumn()), utc_offset, :real))
    wait(240h)
    keeper = signed_in("greenkeeper")
    expect amend(keeper, starting(march(closing_day))) fails e
      and e.message == "The work has to start after the ballot's closing day."
    amend(keeper, starting(march(closing_day + 1)))
    expect listed(keeper).size == 1
  })
}

test "an amendment that changes nothing is refused" {
  play_counted((keeper, _) => {
    expect amend(keeper, starting(september(6))) fails e and e.message.contains("already stand")
    amend(keeper, :called_off)
    expect amend(keeper, :called_off) fails e and e.message.contains("already called off")
    amend(keeper, starting(september(8)))
    expect amend(keeper, starting(september(8))) fails e and e.message.contains("already stand")
    expect listed(keeper).size == 2
  })
}

test "one that was written before another was posted is refused, even if that was then undone" {
  play_counted((keeper, _) => {
    moving = Proposal { plan: starting(september(13)), reason: "Rain" }
    late = Server.amendments.post(as_it_stands(secretary()), moving)
    for plan in [starting(september(8)), starting(september(6))] {
      amend(keeper, plan)
      expect secretary().send(late) fails e and e.code == "changed_elsewhere"
    }

    expect listed(keeper).size == 2
  })
}

test "of several amendments that are sent at once, only one is posted" {
  play_counted((keeper, _) => {
    (officers, seen) = ([keeper, secretary(), keeper], as_it_stands(keeper))
    simulate(only: [], () => {
      replies = tasks.map_index(3, i => {
        moving = Proposal { plan: starting(september(7 + i)), reason: "Rain" }
        officers[i].post_call(Server.amendments.post(seen, moving))
      })

      first = replies.find_where(reply => reply.status() == 200) else panic("none was posted")
      expect replies.count(reply => reply.status() == 200) == 1
      expect listed(keeper).map(it => it.0) == [starting(september(7 + first))]
    })
  })
}

test "clearing the sample leaves no amendment behind" {
  play(() => {
    office = secretary()
    office.send(Server.club.load_sample())
    for number in [1, 2] { amend(office, :called_off, number: number) }
    expect listed(office, number: 2).size == 1
    office.send(Server.club.clear_sample())
    expect stored_rows("amendments").is_empty()
  })
}

// ## The notice

test "an amended notice leads with what stands, on screen and in print, and keeps the result" {
  set_time_limit(2m)
  is_printing = each(false, true)
  play_counted((keeper, voters) => {
    amend(keeper, starting(september(8)), reason: "Waterlogged greens")
    tab = voters[0].open_tab("/")
    if is_printing { tab.set_printing(true) }
    expect tab.is_visible("Amended notice to members")
    expect tab.texts(css(".chosen")) == ["Wednesday 8 September 2027"]
    expect tab.has_text(css(".recovery"), "true again on Saturday 18 September")
    expect tab.texts(css(".amendments p")) == [
      "Posted on Wednesday 3 March 2027",
      "Aeration on Wednesday 8 September 2027, with 10 days of recovery",
      "Reason: Waterlogged greens",
      "Each member is credited with their points in this recovery period, in place of their earlier credit.",
    ]
    expect tab.has_text(css(".declared .won"), "won by Monday 6 September 2027, with 10 days")
    expect rows(tab, 3)
      == ["Mon 6 Sep won | 6 Sep – 15 Sep | 160", "Mon 13 Sep | 13 Sep – 22 Sep | 270"]
    expect tab.texts(css(".declared .verdict"))
      == ["Monday 6 September, being the least costly at 160 points, was duly chosen."]

    // That's the total for the new period.
    expect not tab.screen().contains("190")
    for reader in [keeper, secretary(), voters[0]] {
      expect not reader.post_call(Server.voting.numbered(1)).contains("190")
    }

    tab.visit("/ballots")
    expect rows(tab, 4)[0].contains("| Aeration on Wednesday 8 September 2027 (amended) |")
  })
}

test "the notice lists every amendment, with its day of posting" {
  play_counted((keeper, _) => {
    amend(keeper, starting(september(8)), reason: "Waterlogged greens")
    wait(september(20).start_of_day() + 12h - Clock.now())
    officer = signed_in("greenkeeper")
    amend(officer, starting(september(8), days: 14), reason: "Slow to heal")
    amend(officer, :called_off, reason: "The machine broke")
    tab = officer.open_tab("/")
    expect tab.texts(css(".chosen")) == ["Called off"] and tab.count(css(".recovery")) == 0
    expect tab.texts(css(".credits"))
      == ["With the work called off, this ballot credits no points."]
    tab.visit("/ballots")
    expect rows(tab, 4)[0].contains("| Aeration called off (amended) |")

    amend(officer, starting(september(6)), reason: "It's mended")
    kill()
    start([])
    tab.visit("/ballots/1")
    expect tab.texts(css(".chosen")) == ["Monday 6 September 2027"]
    expect tab.texts(css(".posted, .plan, .reason")).chunks(3).map(it => it.join(" | ")) == [
      "Posted on Wednesday 3 March 2027 | Aeration on Wednesday 8 September 2027, with 10 days of recovery | Reason: Waterlogged greens",
      "Posted on Monday 20 September 2027 | Aeration on Wednesday 8 September 2027, with 14 days of recovery | Reason: Slow to heal",
      "Posted on Monday 20 September 2027 | The work is called off | Reason: The machine broke",
      "Posted on Monday 20 September 2027 | Aeration on Monday 6 September 2027, with 10 days of recovery | Reason: It's mended",
    ]
  })
}

test "a small ballot's amended notice still names its winner, and says that the credits are settled" {
  play_autumn(() => {
    wait(voting_time)
    open_another()
    amend(secretary(), :called_off)
    tab = secretary().open_tab("/ballots/1")
    expect tab.has_text(css(".won"), "Monday 6 September 2027") and tab.count(css(".figure")) == 0
    expect tab.texts(css(".credits"))
      == ["The credits stay as they were, because a later ballot had already opened."]
  })
}

// Returns the heading of the member's panel beside the notice, and then the mark on each day.
fn panel(voter: TestClient) -> List<Text> {
  voter.open_tab("/ballots/1").texts(css(".own-result h2, .own-result .badge"))
}

test "a member's panel follows an amendment" {
  play_counted((keeper, voters) => {
    amend(keeper, starting(september(8)))
    expect panel(voters[0]) == ["All your days are safe", "Smooth", "Smooth"]
    expect panel(voters[4]) == ["10 points credited", "Smooth", "Spoiled"]
    amend(keeper, :called_off)
    expect panel(voters[4]) == ["All your days are safe", "Smooth", "Smooth"]
  })
}

test "once it's settled, a member is shown the credit that was given, and their days as they stand" {
  play_counted((keeper, voters) => {
    amend(keeper, starting(september(8)))
    open_another()
    amend(keeper, :called_off)
    expect panel(voters[2]) == ["100 points credited", "Smooth"]
    expect rows(voters[2].open_tab("/points"), 5)[1] == "Autumn aeration | 1 | 100 | 100 | 100"

    amend(keeper, starting(september(6)))
    expect panel(voters[0]) == ["0 points credited", "Spoiled", "Smooth"]
    expect voters[0].open_tab("/ballots/1").has_text(css(".own-result"), "settled")
  })
}

// ## The form

// Opens the form, and fills it in with a move to this day in September.
fn form_for(officer: TestClient, day: Int, reason: Str) -> BrowserTab {
  tab = officer.open_tab("/ballots/1")
  tab.click("Amend the notice")
  tab.type("Start date", "{september(day)}")
  tab.type("Reason, for the members to read", reason)
  tab
}

test "the greenkeeper sees the new period and what it does to the credits, and then posts it" {
  play_counted((keeper, _) => {
    tab = form_for(keeper, 8, "Waterlogged greens")
    expect tab.texts(css(".bumpy .date")) == List.filled_by(10, i => "{8 + i} Sep")
    expect tab.is_visible("Smooth again on Saturday 18 September 2027.")
    expect tab.has_text(css(".alert"), "Credits will move")
    expect tab.has_text(css(".standing"), "Monday 6 September 2027, with 10 days")
    tab.type("Days to recover, counting the first", "14")
    expect tab.count(css(".bumpy")) == 14 and listed(keeper).is_empty()

    tab.click("Post the amendment")
    expect tab.address() == "/ballots/1"
    expect listed(keeper) == [(starting(september(8), days: 14), "Waterlogged greens")]
  })
}

test "he calls the work off and puts it back, and is told that the credits are settled" {
  play_counted((keeper, _) => {
    open_another()
    tab = form_for(keeper, 8, "The machine broke")
    tab.click("Call it off")
    expect tab.count(css(".bumpy")) == 0 and tab.has_text(css(".alert"), "No credits will move")
    tab.click("Post the amendment")
    expect tab.texts(css(".chosen")) == ["Called off"]

    wait(1s)
    tab.click("Amend the notice")
    expect tab.value("Reason, for the members to read") == ""
    tab.click("Set its date")
    tab.type("Start date", "2027-09-06")
    tab.type("Days to recover, counting the first", "10")
    tab.type("Reason, for the members to read", "It's mended")
    tab.click("Post the amendment")
    expect listed(keeper).map(it => it.0) == [:called_off, starting(september(6))]
  })
}

test "the form says why it's refused, and nothing is posted or mailed" {
  (field, typed, why) = each(
    ("Reason, for the members to read", Text(" "), "Give a reason of up to 300 characters."),
    ("Reason, for the members to read", "W".repeat(301), "Give a reason of up to 300 characters."),
    ("Days to recover, counting the first", Text("0"), "Allow from 1 to 42 days."),
    ("Days to recover, counting the first", Text("43"), "Allow from 1 to 42 days."),
    ("Start date", Text("2027-03-03"), "The work has to start after the ballot's closing day."),
    ("Start date", Text("2027-09-06"), "nothing would change"),
  )
  play_counted((keeper, _) => {
    (tab, since) = (form_for(keeper, 8, "Rain"), checkpoint())
    tab.type(field, typed)
    tab.click("Post the amendment")
    expect tab.has_text(css(".field-error, .form-error"), why)
    wait(20s)
    expect listed(keeper).is_empty() and all_letters(since).is_empty()
  })
}

test "a member isn't offered the form" {
  play_counted((_, voters) => {
    tab = voters[0].open_tab("/ballots/1")
    expect tab.is_visible("Print the notice") and not tab.is_visible("Amend the notice")
    tab.visit("/ballots/1/amend")
    expect tab.is_visible("Only the greenkeeper or the secretary can do that.")
  })
}

test "the buttons beside a notice are the same width" {
  set_time_limit(2m)
  play_counted((keeper, _) => {
    tab = keeper.open_tab("/ballots/1")
    for width in [1280, 390] {
      tab.resize(width, 900)
      (print, amending) =
        (tab.bounding_box("Print the notice"), tab.bounding_box("Amend the notice"))
      expect (print.x, print.width, print.height) == (amending.x, amending.width, amending.height)
    }
  })
}

test "a lost reply posts only once, and the secretary's older form is refused and shown why" {
  set_time_limit(2m)
  has_heard = each(true, false)
  play_counted((keeper, _) => {
    (his, hers) = (form_for(keeper, 8, "Waterlogged greens"), form_for(secretary(), 13, "Frost"))
    if not has_heard { hers.set_network(:offline) }
    since = checkpoint()
    his.set_network(:lost_reply(1))
    his.click("Post the amendment")
    wait(20m)
    expect his.texts(css(".chosen")) == ["Wednesday 8 September 2027"]

    hers.click("Post the amendment")
    hers.set_network(:ok)
    wait(20s)
    expect hers.count(css(".form-error")) == 1
    expect hers.has_text(css(".standing"), "Wednesday 8 September 2027")
      and hers.has_text(css(".standing"), "Waterlogged greens")
    wait(20s)
    expect listed(keeper).size == 1
    expect paragraphs(only_letter(since, five_names))[2] == "Reason: Waterlogged greens"

    // Having seen his, she can still overrule it.
    hers.click("Post the amendment")
    expect listed(keeper).map(it => it.0) == [starting(september(8)), starting(september(13))]
  })
}

test "on a phone, the refusal and the other amendment are in view, even after a double tap" {
  set_time_limit(2m)
  play_counted((keeper, _) => {
    tab = form_for(secretary(), 13, "Frost")
    tab.resize(390, 740)
    amend(keeper, starting(september(8)))
    wait(2s)
    tab.double_click("Post the amendment")
    wait(1s)
    (refusal, his) = (tab.bounding_box(css(".form-error")), tab.bounding_box(css(".standing")))
    expect listed(keeper).size == 1
    expect 0 < his.y and refusal.y + refusal.height <= tab.bounding_box(css("nav")).y
  })
}

test "a form that promised to move credit is stopped once if the next ballot opens" {
  play_counted((keeper, _) => {
    tab = form_for(keeper, 8, "Rain")
    open_another()
    wait(2s)
    tab.click("Post the amendment")
    expect listed(keeper).is_empty() and tab.has_text(css(".alert"), "No credits will move")
    wait(2s)
    tab.click("Post the amendment")
    expect listed(keeper).size == 1
  })
}

// access.tests compares every route in these two worlds, but not the page or the mail.
test "whoever cast the only paper, the others are shown and mailed the same" {
  set_time_limit(2m)
  var worlds = List<List<Text>>()
  for (voter, held) in [(2, 200), (1, 130)] {
    play_autumn(() => {
      (keeper, voters) = (greenkeeper(), five_members())
      cast(voters[voter], 1, in_september(five_papers[voter]))
      wait_signed_in(voting_time + 1m, voters + [keeper])
      (tab, since) = (form_for(keeper, 8, "Waterlogged greens"), checkpoint())
      var shown: List<Text> = [tab.screen()]
      tab.click("Post the amendment")
      expect tab.is_visible("The costs are withheld because fewer than five papers were returned.")
      for other in [keeper, secretary(), voters[0], voters[3], voters[4]] {
        shown.push(other.open_tab("/").screen())
      }

      wait(20s)
      letter = only_letter(since, five_names)
      worlds.push(shown + [subject(letter)] + paragraphs(letter))
      open_another()
      expect own(voters[voter], 2).allowance == held
    })
  }

  expect worlds[0] == worlds[1]
}
