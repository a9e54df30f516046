// Starts the server on data that today's rules would refuse. The release that's recorded in
// saved/0001 wrote earlier_release/ in a scene. Ann and Bo are members, and only she has voted, in:
// 1. `light_tining`, which is counted. She put 70 points on 6 September and 30 on the 20th.
// 2. `autumn`, which closes in an hour. She has 20 on the 7th, and 80 on the 14th, a bumpy day.
import test_tabs { css }
import server/scenarios { Checkpoint, start, wait }
import ./ballots { Notice }
import ./helpers/clients { secretary, signed_in, wait_signed_in }
import ./helpers/fixtures { in_september, september }
import ./helpers/inbox { expect_reminded }
import ./helpers/steps { amend, as_it_stands, cast, saved_costs, saved_paper, starting }
import ./main { play_on }
import ./points
import ./voting

with scenarios, test_tabs

const earlier_data = embed "earlier_release/"

test "a small ballot that was already counted has its costs withheld" {
  play_on(earlier_data, () => {
    expect saved_costs(1) == [70, 0, 30]
    expect secretary().send(Server.voting.numbered(1)).ballot.stage
      == :counted(Notice { winner: september(13), totals: none })
  })
}

test "an earlier ballot closes on time, and its paper is counted and credited" {
  play_on(earlier_data, () => {
    ann = signed_in("ann")
    if each(false, true) { cast(signed_in("bo"), 2, in_september([(8, 5)])) }
    wait_signed_in(1h + 1s, [ann])
    expect ann.send(Server.ballots.list())[0].stage
      == :counted(Notice { winner: september(13), totals: none })
    expect ann.send(Server.points.statement()).carried == 80
    expect ann.open_tab("/").is_visible("80 points credited")
  })
}

test "a ballot that an earlier release opened has its reminders, once" {
  play_on(earlier_data, () => {
    wait(1m)
    expect_reminded(Checkpoint {}, ["ann", "bo", "secretary"])
    start([])
    wait(2h)
    expect_reminded(Checkpoint {}, ["ann", "bo", "secretary"])
  })
}

test "a ballot that an earlier release counted can be amended" {
  play_on(earlier_data, () => {
    ann = signed_in("ann")
    wait_signed_in(1h + 1s, [ann])
    for (number, day) in [(1, 6), (2, 7)] {
      // Every scene makes up the same keys, and this data remembers those of the one that wrote it.
      office = secretary().with_header("idempotency-key", "amending-{number}")
      amend(office, starting(september(day), days: 1), number: number)
      expect as_it_stands(office, number: number).value.plan == starting(september(day), days: 1)
    }

    // The first one's credits were settled when the second opened.
    expect ann.send(Server.points.statement()).entries.map(entry => entry.credited else -1)
      == [20, 0]
  })
}

test "a member sees their points on a bumpy day, and has to take them off to save again" {
  play_on(earlier_data, () => {
    ann = signed_in("ann")
    tab = ann.open_tab("/")
    expect tab.texts(css(".bumpy .points")) == ["80"] and tab.is_visible("0 of 100 points left")
    expect tab.has_text(css(".alert"), "80 points on Tue 14 Sep")

    tab.type("Points on Tuesday 7 September", "10")
    tab.click("Save my paper")
    expect tab.has_text(css(".form-error"), "bumpy whichever date wins")
    expect saved_paper(ann, 2) == in_september([(7, 20), (14, 80)])

    tab.click("Clear Tuesday 14 September")
    tab.click("Save my paper")
    expect saved_paper(ann, 2) == in_september([(7, 10)]) and tab.count(css(".alert")) == 0
  })
}

test "on a phone, that refusal isn't hidden behind Save" {
  set_time_limit(2m)
  play_on(earlier_data, () => {
    tab = signed_in("ann").open_tab("/")
    tab.resize(390, 800)
    tab.tap("Save my paper")
    wait(1s)
    reason = tab.bounding_box(css(".form-error"))
    expect 0 < reason.y and reason.y + reason.height <= tab.bounding_box(css(".purse")).y
  })
}

test "on a phone, after that refusal, typing 0 and one tap on Save are enough" {
  set_time_limit(2m)
  play_on(earlier_data, () => {
    ann = signed_in("ann")
    tab = ann.open_tab("/")
    tab.resize(390, 800)
    tab.tap("Save my paper")
    wait(1s)
    tab.type("Points on Tuesday 14 September", "0")
    tab.tap("Save my paper")
    expect saved_paper(ann, 2) == in_september([(7, 20)])
  })
}
