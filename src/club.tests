import test_tabs { css, open_tab }
import server/scenarios { TestClient, kill, start, wait }
import ../share/paper { Mark, Paper }
import ./ballots
import ./count { Totals }
import ./helpers/clients { greenkeeper, joined, member, secretary }
import ./helpers/fixtures { blank_paper, spring, voting_time }
import ./helpers/scenes { play_spring }
import ./helpers/steps { open_ballot, own, saved_costs }
import ./helpers/tabs { sign_in_by_form, spread }
import ./main { play }
import ./voting

with scenarios, test_tabs

test "the secretary loads the sample, sees it counted, and clears it without a trace" {
  play(() => {
    office = secretary()
    tab = office.open_tab("/")
    tab.click("Load the sample club")
    expect tab.is_visible("Hollow-coring of all 18 greens") and own(office, 3).allowance > 100
    anns = member("ann").open_tab("/")
    expect anns.texts(css(".sample-banner"))
      == ["This is the sample club. Until it's cleared, every ballot is only practice."]

    wait(1s)
    tab.click("Skip to closing")
    expect tab.is_visible("Notice to members")
    tab.click("Clear the sample…")
    tab.click("Clear it")
    expect tab.is_visible("No ballot has been posted yet") and tab.count(css(".sample-banner")) == 0
    for it in [tab, anns] { it.close() }

    open_ballot(office, spring())
    expect own(office, 1).allowance == 100 and own(office, 1).paper.is_empty()
    wait(voting_time)
    expect saved_costs() == [0, 0, 0]
  })
}

test "the ballot that README.md has a newcomer try goes as it says" {
  play(() => {
    tab = open_tab("/")
    sign_in_by_form(tab, "secretary", "a-password")
    tab.click("Load the sample club")
    spread(tab, ["Saturday"])
    tab.click("Save my paper")
    expect tab.is_visible("Saved. You can revise it until closing.")

    tab.click("Skip to closing")
    expect tab.count(css(".chosen")) == 1 and tab.count(css(".figure")) == 4
    expect tab.has_text(css(".own-result"), "points credited")
    expect tab.texts(css(".own-result .badge")).has("Spoiled")
    tab.click("Clear the sample…")
    tab.click("Clear it")
    expect tab.is_visible("No ballot has been posted yet")
  })
}

test "on a phone, the sample's first week is on the first screen, clear of Save" {
  set_time_limit(2m)
  play(() => {
    office = secretary()
    office.send(Server.club.load_sample())
    for reader in [office, member("ann"), greenkeeper()] {
      tab = reader.open_tab("/")
      for (width, height) in [(360, 740), (375, 667), (390, 844)] {
        tab.resize(width, height)
        first_day = tab.bounding_boxes(css(".day"))[0]
        covered_from = tab.bounding_boxes(css(".purse, nav")).map(box => box.y).sorted()[0]
        expect 0 < first_day.y and first_day.y + first_day.height <= covered_from
      }

      expect not tab.is_visible("The earliest date wins")
      tab.click("The greenkeeper's note, and the terms")
      expect tab.is_visible("The earliest date wins") and tab.screen().contains("The thatch")
      tab.close()
    }
  })
}

test "a real ballot can't be counted early, cleared, or mixed with the sample" {
  play_spring(() => {
    office = secretary()
    expect office.send(Server.club.count_sample_now(1)) fails e and e.message.contains("stays open")
    expect office.send(Server.club.clear_sample()) fails e and e.kind is :invalid
    expect office.send(Server.club.load_sample()) fails e and e.message.contains("has no ballots")
    expect office.send(Server.ballots.list()).map(ballot => ballot.stage) == [:open]
  })
}

test "only the secretary loads or clears the sample, and a member can't hurry it" {
  play(() => {
    (ann, keeper) = (member("ann"), greenkeeper())
    for other in [ann, keeper] {
      expect other.send(Server.club.load_sample()) fails e and e.kind is :forbidden
    }

    secretary().send(Server.club.load_sample())
    for other in [ann, keeper] {
      expect other.send(Server.club.clear_sample()) fails e and e.kind is :forbidden
    }

    expect ann.send(Server.club.count_sample_now(3)) fails e and e.kind is :forbidden
  })
}

test "the sample's banner doesn't show an applicant an error" {
  play(() => {
    secretary().send(Server.club.load_sample())
    tab = joined("ann").open_tab("/account")
    expect tab.is_visible("Change password") and tab.count(css(".sample-banner")) == 1
    expect not tab.screen().contains("hasn't admitted you")
  })
}

// Loads the sample, lets people vote in its open ballot, skips to closing, and clears it again.
fn practice_notice(office: TestClient, voting: fn()) -> Totals {
  office.send(Server.club.load_sample())
  voting()
  office.send(Server.club.count_sample_now(3))
  :counted(notice) = office.send(Server.ballots.list())[0].stage else panic("it isn't counted")
  office.send(Server.club.clear_sample())
  notice.totals else panic("the sample has plenty of papers")
}

test "the secretary can't work out a practice paper by taking away the sample's own costs" {
  play(() => {
    (ann, office) = (member("ann"), secretary())
    rehearsal = practice_notice(office, () => {})
    with_ann = practice_notice(office, () => {
      starts = ann.send(Server.ballots.list())[0].terms.starts
      paper: Paper = [Mark { day: starts[0], points: 37 }, Mark { day: starts[2], points: 11 }]
      _ = ann.send(Server.voting.save(3, Edit.of(blank_paper, paper)))
    })

    expect List.filled_by(4, i => with_ann.charges[i].cost - rehearsal.charges[i].cost)
      != [37, 0, 11, 0]
  })
}

type Pause = no_pause | a_day | restart

// A figure that the made-up members always came to would show just what real members had added.
test "no figure on the sample's notice can be learned by rehearsing it" (pauses: [Pause; 12]) {
  set_time_limit(2m)
  play(() => {
    var notices = List<Totals>()
    for pause in pauses {
      match pause {
        :no_pause => {}
        :a_day => wait(24h)
        :restart => {
          kill()
          start([])
        }
      }

      notices.push(practice_notice(secretary(), () => {}))
    }

    costs = notices.map(notice => notice.charges.map(charge => charge.cost))
    expect Set.of(costs).size == costs.size
    for date in 0..4 { expect costs.any(other => other[date] != costs[0][date]) }
    expect notices.any(other => other.papers != notices[0].papers)
  })
}

test "the secretary names the club, and its notices are headed with that" {
  play_spring(() => {
    renaming = Server.club.rename(Edit.of("The Golf Club", "Mine"))
    expect greenkeeper().send(renaming) fails e and e.kind is :forbidden

    wait(voting_time)
    tab = secretary().open_tab("/club")
    tab.click("Rename the club")
    tab.type("The club's name, as it heads each notice", "Sandy Links")
    tab.click("Rename")
    tab.click("Ballot")
    expect tab.texts(css(".club-name")) == ["Sandy Links"]
  })
}
