import test_tabs { BrowserTab, css }
import server/private_rows { Private }
import server/scenarios { TestClient, wait }
import ./ballots
import ./closing
import ./helpers/clients { greenkeeper, member, secretary, wait_signed_in }
import ./helpers/fixtures { in_april, spring, voting_time }
import ./helpers/scenes { play_spring }
import ./helpers/steps { ann_and_bo_vote, cast, open_another }
import ./helpers/tabs { rows, spread }
import ./main { play }
import ./state { SavedPaper }

with scenarios, test_tabs

// Returns Ann, once one ballot has been counted, one withdrawn, and a third opened.
fn three_ballots() -> TestClient {
  (ann, _) = ann_and_bo_vote()
  wait_signed_in(voting_time, [ann])
  open_another()
  cast(ann, 2, in_april([(13, 7)]))
  secretary().send(Server.ballots.withdraw(2, "Frost"))
  open_another()
  cast(ann, 3, in_april([(13, 110)]))
  ann
}

test "a member's statement follows their credit from ballot to ballot" {
  play_spring(() => {
    tab = three_ballots().open_tab("/")
    expect tab.is_visible("15 of 125 points left")
      and tab.is_visible("Includes 25 points spoiled last time")
    tab.click("My points")
    expect tab.texts(css(".stats dd")) == ["100", "+ 25", "125"]
      and tab.is_visible("Yours in this ballot")
    expect rows(tab, 5) == [
      "Spring aeration | 3 | 125 | 110 | Still open",
      "Spring aeration | 2 | 125 | 7 | Withdrawn",
      "Spring aeration | 1 | 100 | 90 | 25",
    ]
  })
}

test "carried points can be placed on the calendar" {
  play_spring(() => {
    tab = three_ballots().open_tab("/")
    tab.click("Add points to Tuesday 6 April")
    expect tab.is_visible("10 of 125 points left")
    spread(tab, ["Sunday"])
    expect tab.texts(css(".points")) == ["5", "4", "110", "3", "3"]
  })
}

test "a credit shows as soon as its ballot is counted" {
  play_spring(() => {
    (ann, _) = ann_and_bo_vote()
    wait_signed_in(voting_time, [ann])
    tab = ann.open_tab("/points")
    expect tab.texts(css(".stats dd")) == ["100", "+ 25", "125"]
      and tab.is_visible("Yours in the next ballot")
  })
}

test "the noticeboard lists each ballot's outcome, and leads to its notice" {
  play_spring(() => {
    tab = three_ballots().open_tab("/ballots")
    expect rows(tab, 4) == [
      "Spring aeration | Voting is open | 5 Mar 2027 | 3",
      "Spring aeration | Withdrawn | 5 Mar 2027 | 2",
      "Spring aeration | Aeration on Monday 12 April 2027 | 3 Mar 2027 | 1",
    ]
    tab.click(css(`a[href="/ballots/1"]`))
    expect tab.is_visible("25 points credited")
    tab.visit("/ballots/4")
    expect tab.is_visible("There's no such ballot.")
  })
}

test "a new club's lists say that they're empty, and the greenkeeper has no points" {
  play(() => {
    ann = member("ann")
    expect ann.open_tab("/points").is_visible("There hasn't been a ballot yet.")
    expect ann.open_tab("/ballots").is_visible("Nothing has been posted yet.")
    expect greenkeeper().open_tab("/points").is_visible("Only members have a vote.")
  })
}

fn anns_statement(db: State) -> Statement {
  statement_of(db, db.ballots.all().to_list(), private_rows.read_as("ann"))
}

test "a member's statement still comes after thousands of withdrawals" {
  set_time_limit(30s)
  var db = State {}
  for number in 1..=50_000 {
    db.ballots.insert(number, Ballot { terms: spring(), stage: :withdrawn("Frost") })
  }

  expect anns_statement(db).entries.count(entry => entry.held == 100) == 50_000
}

test "a long history's statement is right and soon ready, however seldom ballots are counted" {
  set_time_limit(30s)
  counted_one_in = each(1, 3, 500, 30_000)
  var db = State {}, held = 100, expected = List<(Int, Int, Int?)>()
  for number in 1..=50_000 {
    // Every date would spoil `points` of Ann's.
    points = 1 + number % 47
    marks = in_april([(13, points), (27, points)])
    db.papers.insert((number, "ann"), Private("ann", SavedPaper { marks }))
    if number % counted_one_in == 0 {
      db.ballots.insert(number, Ballot { terms: spring(), stage: :open })
      closing.count_ballot(edit db, number)
      expected.push((held, 2 * points, points))
      held = 100 + points
    } else {
      db.ballots.insert(number, Ballot { terms: spring(), stage: :withdrawn("Frost") })
      expected.push((held, 2 * points, none))
    }
  }

  expect anns_statement(db).entries.map(it => (it.held, it.placed, it.credited)) == expected
}
