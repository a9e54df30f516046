import tasks
import test_tabs { BrowserTab, css, open_blank_tab }
import time
import server/scenarios { TestClient, checkpoint, wait }
import ./ballots
import ./club
import ./helpers/clients { greenkeeper, member, secretary, wait_signed_in }
import ./helpers/fixtures { april, autumn, closing, march, may, spring, voting_time }
import ./helpers/inbox { all_letters }
import ./helpers/steps { drafted, kind_shown, load_and_count_sample, open_ballot }
import ./helpers/tabs { Press, press, sign_in_by_form }
import ./main { play }
import ./points

with scenarios

test "members see a ballot once it's open, and from then on it can't be edited" {
  play(() => {
    (keeper, ann) = (greenkeeper(), member("ann"))
    draft = drafted(keeper, spring())
    expect ann.send(Server.ballots.list()).is_empty()
    expect keeper.send(Server.drafts.open_voting(draft, 0s, :real)) == 1

    late_edit = Edit.of(spring(), Terms { ..spring(), tie_rule: :latest })
    expect keeper.send(Server.drafts.change(draft.value.id, late_edit)) fails e
      and e.message == "That draft has been opened for voting, or discarded."
    expect ann.send(Server.ballots.list()).map(ballot => ballot.terms) == [spring()]
  })
}

test "a member can't read, write, open or withdraw anything of the greenkeeper's" {
  play(() => {
    (keeper, ann) = (greenkeeper(), member("ann"))
    draft = drafted(keeper, spring())
    id = draft.value.id
    expect ann.send(Server.drafts.list()) fails e and e.kind is :forbidden
    expect ann.send(Server.drafts.one(id)) fails e and e.kind is :forbidden
    expect ann.send(Server.drafts.add(spring())) fails e and e.kind is :forbidden
    expect ann.send(Server.drafts.change(id, Edit.of(spring(), spring()))) fails e
      and e.kind is :forbidden
    expect ann.send(Server.drafts.discard(draft)) fails e and e.kind is :forbidden
    expect ann.send(Server.drafts.open_voting(draft, 0s, :real)) fails e and e.kind is :forbidden
    open_ballot(keeper, spring())
    expect ann.send(Server.ballots.withdraw(1, "Frost")) fails e and e.kind is :forbidden
  })
}

test "a draft that was edited meanwhile isn't opened or discarded unread" {
  play(() => {
    keeper = greenkeeper()
    draft = drafted(keeper, spring())
    longer = Edit.of(spring(), Terms { ..spring(), recovery_days: 20 })
    _ = secretary().send(Server.drafts.change(draft.value.id, longer))
    expect keeper.send(Server.drafts.open_voting(draft, 0s, :real)) fails e
      and e.code == "changed_elsewhere"
    expect keeper.send(Server.drafts.discard(draft)) fails e and e.code == "changed_elsewhere"
  })
}

test "a draft whose closing time has passed can't be opened" {
  play(() => {
    keeper = greenkeeper()
    draft = drafted(keeper, spring())
    wait_signed_in(voting_time, [keeper])
    expect keeper.send(Server.drafts.open_voting(draft, 0s, :real)) fails e
      and e.message.contains("at least 48 hours away")
  })
}

test "a draft that closes a minute too soon stays a draft, and nothing else happens" {
  play(() => {
    (keeper, ann) = (greenkeeper(), member("ann"))
    if each(false, true) { load_and_count_sample() }

    draft = drafted(keeper, Terms { ..spring(), closes_at: march(3).start_of_day() + 8h + 59m })
    (since, statement) = (checkpoint(), ann.send(Server.points.statement()))
    expect keeper.send(Server.drafts.open_voting(draft, 0s, kind_shown(keeper))) fails e
      and e.message.contains("at least 48 hours away")
    wait_signed_in(voting_time, [keeper, ann])
    expect keeper.send(Server.drafts.list()) == [draft.value]
    expect all_letters(since).is_empty()
    expect ann.send(Server.points.statement()) == statement
  })
}

test "exactly 48 hours is enough, by any club's clock" (utc_offset: UtcOffset) {
  expect spring().obstacle_to_opening(closing() - 48h, utc_offset) is none
  expect spring().obstacle_to_opening(closing() - 48h + 1ms, utc_offset) is not none
}

test "a draft can be opened until 48 hours before it closes" {
  play(() => {
    keeper = greenkeeper()
    draft = drafted(keeper, spring())
    (to_spare, status) = each((50ms, 200), (-1ms, 400))
    wait_signed_in(closing() - 48h - to_spare - Clock.now(), [keeper])
    expect keeper.post_call(Server.drafts.open_voting(draft, 0s, :real)).status() == status
  })
}

test "voting has to close before the first start date, by the club's clock" {
  play(() => {
    keeper = greenkeeper()
    draft = drafted(keeper, Terms { ..spring(), closes_at: april(5).start_of_day() })
    expect keeper.send(Server.drafts.open_voting(draft, 0s, :real)) fails e
      and e.message.contains("before the first start date")
    expect keeper.send(Server.drafts.open_voting(draft, -5h, :real)) == 1
  })
}

test "a closing time at the end of the calendar is refused like any other that's too late" {
  play(() => {
    keeper = greenkeeper()
    closes_at = time.parse("9999-12-31T23:59:00Z") else panic("that's a time")
    draft = drafted(keeper, Terms { ..spring(), closes_at })
    expect keeper.send(Server.drafts.open_voting(draft, 14h, :real)) fails e
      and e.message.contains("before the first start date")
  })
}

test "of two ballots that are opened at the same moment, one has to wait" {
  play(() => {
    officers = [greenkeeper(), secretary()]
    drafts = officers.map(officer => drafted(officer, spring()))
    simulate(only: [], () => {
      replies = tasks.map_index(
        2,
        i => officers[i].post_call(Server.drafts.open_voting(drafts[i], 0s, :real)),
      )
      expect replies.count(reply => reply.status() == 200) == 1
      expect replies.count(reply => reply.contains("Another ballot is still open")) == 1
    })
  })
}

test "a withdrawn ballot stays on record, and makes way for the next" {
  play(() => {
    keeper = greenkeeper()
    open_ballot(keeper, spring())
    keeper.send(Server.ballots.withdraw(1, "Frost"))
    expect keeper.send(Server.ballots.withdraw(1, "Rain")) fails e
      and e.message.contains("withdrawn")
    open_ballot(keeper, spring())
    expect keeper.send(Server.ballots.list()).map(it => it.stage) == [:open, :withdrawn("Frost")]
  })
}

// ## Through the page

fn fill_in_draft(tab: BrowserTab) {
  tab.click("Draft a ballot")
  tab.type("Title", "Spring")
  tab.type("Start date 1", "2027-04-12")
  tab.type("Start date 2", "2027-04-05")
  tab.type("Voting closes", "2027-03-20T18:00")
}

test "the greenkeeper drafts a ballot, edits it and opens it" with test_tabs {
  play(() => {
    tab = greenkeeper().open_tab("/")
    tab.click("Desk")
    fill_in_draft(tab)
    expect tab.count(css(".at-risk")) == 14 and tab.count(css(".bumpy")) == 3
    tab.click("Save draft")
    expect tab.texts(css(".offer .start")) == ["Monday 5 April 2027", "Monday 12 April 2027"]

    tab.click("Edit Spring")
    tab.click("Add a date")
    tab.type("Start date 3", "2027-04-27")
    tab.click("Remove start date 1")
    tab.type("In a tie", "The latest date wins")
    tab.click("Save draft")
    tab.click("Open voting on Spring")
    tab.click("Open voting")
    expect tab.address() == "/"
    expect tab.texts(css(".offer .start")) == ["Monday 5 April 2027", "Tuesday 27 April 2027"]
    expect tab.texts(css(".terms dd"))
      == ["Saturday 20 March 2027 at 6:00 PM", "10 days", "The latest date wins"]
  })
}

test "the draft form gives the 48-hour rule, and the desk says when it's broken" with test_tabs {
  play(() => {
    tab = greenkeeper().open_tab("/desk")
    fill_in_draft(tab)
    expect tab.is_visible("This has to be at least 48 hours after you open voting.")
    tab.type("Voting closes", "2027-03-03T08:59")
    tab.click("Save draft")
    tab.click("Open voting on Spring")
    tab.click("Open voting")
    expect tab.address() == "/desk" and tab.screen().contains("at least 48 hours away")
    expect tab.is_visible("Edit Spring")
  })
}

// Opens a new draft whose start dates are the first `count` days of May.
fn draft_with_dates(count: Int) -> BrowserTab {
  tab = greenkeeper().open_tab("/desk/new")
  for _ in 2..count { tab.click("Add a date") }

  for day in 1..=count { tab.type("Start date {day}", "{may(day)}") }
  tab
}

fn dates_entered(tab: BrowserTab) -> List<Text> {
  List.filled_by(tab.count(css(".start-date")), i => tab.value("Start date {i + 1}"))
}

test "a double click on Remove takes away just that start date" with test_tabs {
  play(() => {
    tab = draft_with_dates(5)
    tab.double_click("Remove start date 2")
    expect dates_entered(tab) == ["2027-05-01", "2027-05-03", "2027-05-04", "2027-05-05"]
  })
}

test "each press of Remove takes away its own start date, and no other" with test_tabs {
  set_time_limit(2m)
  how = each(Press.click, :double_click, :double_tap, :enter)
  play(() => {
    tab = draft_with_dates(6)
    var kept = dates_entered(tab)
    for row in [2, 4, 0, 1] {
      press(tab, "Remove start date {row + 1}", how)
      _ = kept.remove(row)
      expect dates_entered(tab) == kept
    }
  })
}

test "a club far from UTC can close voting on the eve of the first date" with test_tabs {
  play(() => {
    keeper = greenkeeper()
    tab = open_blank_tab()
    tab.set_time_zone("America/Los_Angeles")
    tab.visit("/desk")
    sign_in_by_form(tab, "greenkeeper", "a-password")
    fill_in_draft(tab)
    tab.type("Voting closes", "2027-04-04T20:00")
    tab.click("Save draft")
    tab.click("Open voting on Spring")
    tab.click("Open voting")
    expect tab.address() == "/" and tab.is_visible("Sunday 4 April 2027 at 8:00 PM")
    expect keeper.send(Server.ballots.list())[0].terms.closes_at == april(5).start_of_day() + 3h
  })
}

test "a mistake in a draft is explained, and what was typed stays" with test_tabs {
  play(() => {
    tab = greenkeeper().open_tab("/desk")
    fill_in_draft(tab)
    (field, typed, message) = each(
      ("Start date 2", "2027-04-12", "Offer from 2 to 6 different dates."),
      ("Start date 2", "0027-04-05", "Enter the year in full."),
      ("Start date 2", "3027-04-05", "Check the year of this date."),
      ("Days to recover, counting the first", "0", "Allow from 1 to 42 days."),
    )
    tab.type(field, typed)
    tab.click("Save draft")
    expect tab.screen().contains(message) and tab.value("Title") == "Spring"
  })
}

test "the greenkeeper discards a draft and withdraws a ballot, and members are told why"
    with test_tabs {
  play(() => {
    keeper = greenkeeper()
    open_ballot(keeper, spring())
    _ = drafted(keeper, Terms { ..spring(), title: "Autumn" })
    tab = keeper.open_tab("/desk")
    expect tab.is_disabled("Open voting on Autumn")
    tab.click("Discard Autumn")
    tab.click("Discard")
    expect keeper.send(Server.drafts.list()).is_empty()

    tab.click("Withdraw…")
    tab.type("Reason, for the members to read", "The corer has broken.")
    tab.click("Withdraw the ballot")
    anns = member("ann").open_tab("/")
    expect anns.is_visible("This ballot was withdrawn: The corer has broken.")
    expect not anns.is_visible("Desk")
  })
}

// ## Real or practice

test "the question says whether the ballot is real or practice, and cancelling leaves a draft"
    with test_tabs {
  play(() => {
    (keeper, _) = (greenkeeper(), member("ann"))
    draft = drafted(keeper, autumn())
    (tab, since) = (keeper.open_tab("/desk"), checkpoint())
    tab.click("Open voting on Autumn aeration")
    expect tab.screen().contains("This is a real ballot, and the whole club will be mailed.")
    tab.click("Cancel")
    wait(20s)
    expect keeper.send(Server.drafts.list()) == [draft.value] and all_letters(since).is_empty()

    load_and_count_sample()
    wait(2s)
    tab.click("Open voting on Autumn aeration")
    expect tab.screen().contains("This is only practice, and nobody will be mailed.")
  })
}

test "a practice ballot doesn't open as a real one, if the sample is cleared before it's confirmed"
    with test_tabs {
  has_heard = each(true, false)
  play(() => {
    (keeper, _) = (greenkeeper(), member("ann"))
    load_and_count_sample()
    draft = drafted(keeper, Terms { ..autumn(), title: "Just a test" })
    (tab, since) = (keeper.open_tab("/desk"), checkpoint())
    tab.click("Open voting on Just a test")
    if not has_heard { tab.set_network(:offline) }
    secretary().send(Server.club.clear_sample())
    wait(2s)
    tab.click("Open voting")
    tab.set_network(:ok)
    wait(20s)
    expect keeper.send(Server.ballots.list()).is_empty() and all_letters(since).is_empty()
    expect tab.screen().contains("would now be real")
    expect keeper.send(Server.drafts.list()) == [draft.value]

    tab.click("Open voting on Just a test")
    tab.click("Open voting")
    wait(20s)
    expect tab.has_text(css("hgroup .eyebrow"), "Ballot No. 1")
    expect all_letters(since).size == 3
  })
}

test "a real ballot doesn't open as practice, if the sample is loaded before it's confirmed"
    with test_tabs {
  play(() => {
    keeper = greenkeeper()
    draft = drafted(keeper, autumn())
    tab = keeper.open_tab("/desk")
    tab.click("Open voting on Autumn aeration")
    load_and_count_sample()
    wait(2s)
    tab.click("Open voting")
    expect keeper.send(Server.drafts.list()) == [draft.value]
    expect tab.screen().contains("would now be only practice")

    wait(1s)
    tab.click("Open voting on Autumn aeration")
    tab.click("Open voting")
    expect tab.has_text(css("hgroup .eyebrow"), "Ballot No. 4")
  })
}

test "an opening that races the clearing of the sample is practice, or is refused" {
  play(() => {
    (keeper, office) = (greenkeeper(), secretary())
    load_and_count_sample()
    opening = Server.drafts.open_voting(drafted(keeper, autumn()), 0s, :practice)
    since = checkpoint()
    simulate(only: [], () => {
      _ = tasks.map_index(2, i => {
        if i == 0 {
          keeper.post_call(opening)
        } else {
          office.post_call(Server.club.clear_sample())
        }
      })

      wait(20s)
      expect keeper.send(Server.ballots.list()).is_empty() and all_letters(since).is_empty()
    })
  })
}
