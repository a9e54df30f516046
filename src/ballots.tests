import test_tabs { css }
import server/scenarios { anonymous, wait }
import ./helpers/clients { greenkeeper, member }
import ./helpers/fixtures { april, september, spring }
import ./helpers/steps { open_ballot }
import ./main { play }

with scenarios, test_tabs

test "a new club has no ballots, and a visitor can't ask" {
  play(() => {
    expect member("ann").open_tab("/").is_visible("No ballot has been posted yet")
    expect anonymous().send(Server.ballots.list()) fails e and e.kind is :signed_out
  })
}

test "the calendar draws each recovery period under its own days, and skips a quiet week" {
  play(() => {
    keeper = greenkeeper()
    open_ballot(keeper, Terms { ..spring(), starts: [april(28), april(9)], recovery_days: 4 })
    tab = keeper.open_tab("/")
    expect tab.texts(css(".at-risk"))
      == ["9 Apr", "10 Apr", "11 Apr", "12 Apr", "28 Apr", "29 Apr", "30 Apr", "1 May"]
    expect tab.texts(css(".bar")) == ["A 9 Apr – 12 Apr", "A", "B 28 Apr – 1 May"]
    for bar in [".date-0.begins.from-5.to-7", ".date-0.ends.from-1.to-1", ".date-1.from-3.to-6"] {
      expect tab.count(css(bar)) == 1
    }

    expect tab.texts(css(".gap")) == ["1 week of smooth greens, whichever date wins"]
    expect tab.texts(css(".offer .start")) == ["Friday 9 April 2027", "Wednesday 28 April 2027"]
    expect tab.texts(css(".offer small")) == ["Smooth again Tue 13 Apr", "Smooth again Sun 2 May"]
    expect tab.texts(css(".terms dd"))
      == ["Wednesday 3 March 2027 at 10:00 AM", "4 days", "The earliest date wins"]
  })
}

test "from two days up, the heading gives the whole days that are left, and keeps up" {
  (days, at_first, later) = each(
    (100, "in 100 days", "in 99 days"),
    (14, "in 14 days", "in 13 days"),
    (7, "in 7 days", "in 6 days"),
    (2, "in 2 days", "in 1 day"),
  )
  play(() => {
    keeper = greenkeeper()
    closes_at = Clock.now() + 24h * days + 30s
    open_ballot(keeper, Terms { ..spring(), starts: [september(6), september(13)], closes_at })
    tab = keeper.open_tab("/")
    expect tab.texts(css("hgroup .eyebrow")) == ["Ballot No. 1 · Closes {at_first}"]
    wait(65s)
    expect tab.texts(css("hgroup .eyebrow")) == ["Ballot No. 1 · Closes {later}"]
  })
}

test "a withdrawal's reason fits a phone, even if it has a link" {
  play(() => {
    keeper = greenkeeper()
    open_ballot(keeper, spring())
    reason = "See https://weather.example/forecasts/larkhill_heath/2027/april/ground_frost.html"
    keeper.send(Server.ballots.withdraw(1, reason))
    tab = keeper.open_tab("/")
    tab.resize(360, 740)
    expect not tab.overflows_horizontally(css("html"))
  })
}
