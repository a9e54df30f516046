import calls { ExportCall }
import tasks
import test_tabs { BrowserTab, css, role }
import server/scenarios { TestClient, anonymous, becomes_true, kill, start, wait }
import ./helpers/clients { greenkeeper, invited, joined, member, secretary, wait_signed_in }
import ./helpers/fixtures {
  autumn, blank_paper, in_april, in_september, may, september, voting_time,
}
import ./helpers/scenes { play_autumn, play_spring }
import ./helpers/steps { cast, first_vote, open_ballot, saved_paper }
import ./helpers/tabs { Press, press, spread }
import ./main { play }
import ./people

with scenarios

test "a member may revise their paper, and spend all that they hold but no more" {
  play_spring(() => {
    ann = member("ann")
    cast(ann, 1, in_april([(6, 60), (13, 40)]))
    cast(ann, 1, in_april([(27, 100)]))
    expect cast(ann, 1, in_april([(6, 1), (27, 100)])) fails e
      and e.message == "That comes to 101 points, and you hold 100."
    expect saved_paper(ann, 1) == in_april([(27, 100)])
  })
}

test "points can't go on a day that no date would spoil" {
  play_spring(() => {
    ann = member("ann")
    for day in [4, 22, 25] {
      expect cast(ann, 1, in_april([(day, 5)])) fails e and e.message.contains("only go on days")
    }
  })
}

test "a paper with points on a day that every date spoils is refused whole" {
  play_autumn(() => {
    ann = member("ann")
    cast(ann, 1, in_september([(7, 20)]))
    for paper in [in_september([(12, 50), (13, 50)]), in_september([(15, 1)])] {
      expect cast(ann, 1, paper) fails e and e.message.contains("bumpy whichever date wins")
      expect saved_paper(ann, 1) == in_september([(7, 20)])
    }
  })
}

test "points can go on the first and last days of each recovery period" {
  play_spring(() => {
    ann = member("ann")
    edges: Paper =
      in_april([(5, 1), (12, 2), (14, 3), (21, 4), (26, 5)]) + [Mark { day: may(5), points: 85 }]
    expect ann.send(first_vote(edges)) == edges

    beyond: Paper = [Mark { day: may(6), points: 1 }]
    expect ann.send(Server.voting.save(1, Edit.of(edges, beyond))) fails e
      and e.message.contains("only go on days")
    expect saved_paper(ann, 1) == edges
  })
}

test "a forged paper with negative points, or with a day twice, is refused" {
  play_spring(() => {
    ann = member("ann")
    (second, status) = each(
      (`{"day":"2027-04-07","points":1}`, 200),
      (`{"day":"2027-04-07","points":-1}`, 400),
      (`{"day":"2027-04-07","points":9223372036854775807}`, 400),
      (`{"day":"2027-04-06","points":1}`, 400),
    )
    marks = `[{"day":"2027-04-06","points":50},` + second + "]"
    body = `{"number":1,"change":{"was":[],"now":` + marks + "}}"
    expect ann.post("/_calls/voting/save", body).status() == status
  })
}

test "the greenkeeper, an applicant and a visitor have no vote" {
  play_spring(() => {
    voting = first_vote(in_april([(6, 10)]))
    expect greenkeeper().send(voting) fails e and e.message == "Only members have a vote."
    expect joined("mal").send(voting) fails e and e.kind is :forbidden
    expect anonymous().send(voting) fails e and e.kind is :signed_out
  })
}

test "someone who loses their vote can't change their paper until they're admitted again" {
  play_spring(() => {
    ((ann, ann_id), office) = (invited("ann"), secretary())
    cast(ann, 1, in_april([(6, 40)]))
    revising = Server.voting.save(1, Edit.of(in_april([(6, 40)]), in_april([(27, 100)])))
    office.send(Server.people.set_role(ann_id, each(:applicant, :greenkeeper)))
    expect ann.send(revising) fails e and e.kind is :forbidden

    office.send(Server.people.set_role(ann_id, :member))
    expect ann.send(revising) == in_april([(27, 100)])
  })
}

test "a paper can be revised until closing, and not after" {
  play_spring(() => {
    ann = member("ann")
    wait_signed_in(voting_time - 1m, [ann])
    cast(ann, 1, in_april([(6, 10)]))
    wait(1m)
    expect cast(ann, 1, in_april([(6, 20)])) fails e and e.message.contains("Voting has closed")
    expect cast(ann, 1, blank_paper) fails e and e.message.contains("Voting has closed")
    expect saved_paper(ann, 1) == in_april([(6, 10)])
  })
}

test "of several devices that spend the same allowance at once, only one succeeds" {
  play_spring(() => {
    ann = member("ann")
    simulate(only: [], () => {
      replies = tasks.map_index(3, i => ann.post_call(first_vote(in_april([(6 + i, 100)]))))
      expect replies.count(reply => reply.status() == 200) == 1
      expect spent(saved_paper(ann, 1)) == 100
    })
  })
}

test "a paper outlasts a restart, and a repeat of its save doesn't undo a later one" {
  play_spring(() => {
    ann = member("ann")
    same_call = ann.with_header("idempotency-key", "first")
    _ = same_call.send(first_vote(in_april([(6, 10)])))
    cast(ann, 1, in_april([(7, 30)]))
    kill()
    start([])
    _ = same_call.send(first_vote(in_april([(6, 10)])))
    expect saved_paper(ann, 1) == in_april([(7, 30)])
  })
}

// ## Through the page

test "a member marks days, sees what each date would cost them, and saves" with test_tabs {
  play_spring(() => {
    ann = member("ann")
    tab = ann.open_tab("/")
    for _ in 0..3 { tab.click("Add points to Tuesday 13 April") }
    tab.click("Take points from Tuesday 13 April")
    tab.click("Add points to Tuesday 6 April")
    tab.type("Points on Tuesday 6 April", "23")
    tab.click("Add points to Friday 30 April")
    expect tab.texts(css(".points")) == ["23", "10", "5"]
    expect tab.texts(css(".own-cost")) == ["33", "10", "5"]
    expect tab.is_visible("62 of 100 points left")
      and tab.is_visible("Your changes aren't saved yet.")

    tab.click("Clear Friday 30 April")
    tab.click("Save my paper")
    expect tab.is_visible("Saved. You can revise it until closing.")
    expect saved_paper(ann, 1) == in_april([(6, 23), (13, 10)])
  })
}

test "several weekdays share what's left, and the earliest days get the odd points" with test_tabs {
  (weekdays, marks): (List<Str>, List<(Int, Int)>) = each(
    (["Saturday", "Sunday"], [(11, 25), (12, 25), (18, 25), (19, 25)]),
    (
      ["Thursday", "Tuesday", "Wednesday"],
      [(7, 17), (8, 17), (9, 17), (16, 17), (21, 16), (22, 16)],
    ),
  )
  play_autumn(() => {
    ann = member("ann")
    tab = ann.open_tab("/")
    spread(tab, weekdays)
    tab.click("Save my paper")
    expect saved_paper(ann, 1) == in_september(marks)
  })
}

test "choosing a weekday places no points, and it can be unchosen" with test_tabs {
  play_autumn(() => {
    tab = member("ann").open_tab("/")
    expect tab.is_disabled("Spread")
    for weekday in ["Monday", "Saturday", "Monday"] { tab.click("Every {weekday}") }
    expect tab.texts(css(`[aria-pressed="true"]`)) == ["Sat"]
    expect tab.is_visible("100 of 100 points left")
    tab.click("Spread")
    expect tab.texts(css(".points")) == ["50", "50"]
      and tab.count(css(`[aria-pressed="true"]`)) == 0
  })
}

test "a Tuesday regular spreads what's left, to the last point" with test_tabs {
  play_spring(() => {
    ann = member("ann")
    cast(ann, 1, in_april([(10, 3), (20, 5)]))
    tab = ann.open_tab("/")
    spread(tab, ["Tuesday"])
    expect tab.is_visible("0 of 100 points left")
      and tab.is_disabled("Add points to Monday 5 April")
    tab.click("Save my paper")
    expect saved_paper(ann, 1).map(mark => (mark.day.day, mark.points))
      == [(6, 19), (10, 3), (13, 19), (20, 23), (27, 18), (4, 18)]
  })
}

test "a day that every date spoils is shown as bumpy, and gets no points" with test_tabs {
  play_autumn(() => {
    ann = member("ann")
    tab = ann.open_tab("/")
    for it in [tab, greenkeeper().open_tab("/")] {
      expect it.texts(css(".bumpy .date")) == ["13 Sep", "14 Sep", "15 Sep"]
      expect it.texts(css(".bumpy small")) == List.filled(3, Text("Bumpy whichever wins"))
      expect it.texts(css(".safe")) == ["23 Sep", "24 Sep", "25 Sep", "26 Sep"]
      expect it.count(css(".bumpy button")) == 0 and it.count(css(".alert")) == 0
    }

    spread(tab, ["Tuesday"])
    tab.click("Save my paper")
    expect saved_paper(ann, 1) == in_september([(7, 50), (21, 50)])
  })
}

test "a weekday can't be chosen if every date spoils all of its days" with test_tabs {
  play(() => {
    open_ballot(secretary(), Terms { ..autumn(), starts: [september(6), september(7)] })
    tab = member("ann").open_tab("/")
    expect tab.texts(css(".weekdays button:not([disabled])")) == ["Mon", "Thu"]
  })
}

test "a member is warned if their paper favors no date" with test_tabs {
  play_spring(() => {
    tab = member("ann").open_tab("/")
    tab.click("Add points to Tuesday 13 April")
    expect not tab.screen().contains("won't sway")
    tab.click("Add points to Tuesday 27 April")
    expect tab.screen().contains("won't sway")
  })
}

test "on a phone, Save works when the number just typed brings up that warning" with test_tabs {
  set_time_limit(2m)
  play_spring(() => {
    ann = member("ann")
    cast(ann, 1, in_april([(13, 20), (27, 30)]))
    tab = ann.open_tab("/")
    tab.resize(390, 800)
    tab.type("Points on Tuesday 13 April", "30")
    tab.tap("Save my paper")
    expect saved_paper(ann, 1) == in_april([(13, 30), (27, 30)])
  })
}

test "one tap saves a typed number, whatever that changes on the screen" with test_tabs {
  set_time_limit(2m)

  // These bring up the warning, end it, remove a row, do two of those, and do none.
  ((was, typed), width) = (each((20, 30), (30, 20), (20, 0), (30, 0), (20, 25)), each(390, 1280))
  play_spring(() => {
    ann = member("ann")
    cast(ann, 1, in_april([(13, was), (27, 30)]))
    tab = ann.open_tab("/")
    tab.resize(width, 800)
    tab.type("Points on Tuesday 13 April", "{typed}")
    tab.tap("Save my paper")
    expect saved_paper(ann, 1) == in_april([(13, typed), (27, 30)].filter(mark => mark.1 > 0))
  })
}

test "Save stays still when a row goes, however near its end a narrow page is scrolled"
    with test_tabs {
  set_time_limit(2m)
  width = each(390, 700, 850)
  play_spring(() => {
    ann = member("ann")
    cast(ann, 1, in_april([(5, 1), (6, 1), (13, 1), (20, 1), (27, 1)]))
    tab = ann.open_tab("/")
    tab.resize(width, 800)
    for (day, short_by) in [(6, 0.0), (13, 16.0), (20, 32.0), (27, 60.0)] {
      tab.type("Points on Tuesday {day} April", "0")
      for distance in [2000.0, -short_by] { tab.scroll_by(css("html"), 0, distance) }
      was = tab.bounding_box("Save my paper").y
      tab.fire_event("Points on Tuesday {day} April", "change")
      expect not tab.is_visible("Points on Tuesday {day} April")
      expect (tab.bounding_box("Save my paper").y - was).abs() < 2
    }
  })
}

test "typing more than is left gives a day just what's left" with test_tabs {
  play_spring(() => {
    ann = member("ann")
    cast(ann, 1, in_april([(6, 30), (7, 5)]))
    tab = ann.open_tab("/")
    tab.type("Points on Wednesday 7 April", "500")
    tab.click("Save my paper")
    expect tab.value("Points on Wednesday 7 April") == "70"
    expect saved_paper(ann, 1) == in_april([(6, 30), (7, 70)])
  })
}

test "deleting a day's number takes its points off the paper" with test_tabs {
  play_spring(() => {
    ann = member("ann")
    cast(ann, 1, in_april([(6, 20), (7, 30)]))
    tab = ann.open_tab("/")
    tab.type("Points on Tuesday 6 April", "")
    tab.click("Add points to Monday 5 April")
    tab.click("Save my paper")
    expect tab.is_visible("Saved. You can revise it until closing.")
    expect saved_paper(ann, 1) == in_april([(5, 5), (7, 30)])
  })
}

test "whatever is typed for a day is saved, refused with a reason, or visibly put back"
    with test_tabs {
  set_time_limit(2m)

  // `meant` is none where what's typed isn't a whole number of points.
  (typed, meant): (Str, Int?) = each(
    ("", some(0)),
    ("0", some(0)),
    ("-4", some(0)),
    ("007", some(7)),
    ("2.5", none),
    ("1e1", none),
    ("1e", none),
    ("99999999999999999999", none),
  )
  marks_another = each(false, true)
  play_spring(() => {
    ann = member("ann")
    cast(ann, 1, in_april([(6, 20), (7, 30)]))
    tab = ann.open_tab("/")
    tab.type("Points on Tuesday 6 April", typed)
    if marks_another { tab.click("Add points to Wednesday 7 April") }
    tab.click("Save my paper")
    if meant is some(points) {
      marks = [(6, points), (7, if marks_another { 35 } else { 30 })]
      expect saved_paper(ann, 1) == in_april(marks.filter(mark => mark.1 > 0))
    } else if marks_another {
      expect tab.value("Points on Tuesday 6 April") == "20"
      expect saved_paper(ann, 1) == in_april([(6, 20), (7, 35)])
    } else {
      expect tab.count(css(".field-error")) == 1
      expect saved_paper(ann, 1) == in_april([(6, 20), (7, 30)])
    }
  })
}

test "Enter saves a day's number when it's 0 or emptied" with test_tabs {
  set_time_limit(2m)
  typed = each("0", "")
  play_autumn(() => {
    ann = member("ann")
    cast(ann, 1, in_september([(7, 20), (8, 30)]))
    tab = ann.open_tab("/")
    tab.type("Points on Tuesday 7 September", typed)
    tab.press("enter")
    expect saved_paper(ann, 1) == in_september([(8, 30)])
    expect tab.is_visible("Saved. You can revise it until closing.")

    tab.type("Points on Wednesday 8 September", typed)
    tab.press("enter")
    expect saved_paper(ann, 1).is_empty()
    expect tab.is_visible("You haven't voted. Only you see your paper.")
  })
}

test "whatever is typed for a day, Enter does just what Save would" with test_tabs {
  set_time_limit(2m)
  typed = each("5", "20", "500", "0", "", "-4", "2.5", "1e", "99999999999999999999")
  marks: List<(Int, Int)> = if each(false, true) { [(6, 20)] } else { [(6, 20), (7, 30)] }
  play_spring(() => {
    outcomes = ["ann", "bo"].map(name => {
      voter = member(name)
      cast(voter, 1, in_april(marks))
      tab = voter.open_tab("/")
      if marks.size > 1 { tab.click("Add points to Wednesday 7 April") }
      tab.type("Points on Tuesday 6 April", typed)
      if name == "ann" { tab.press("enter") } else { tab.click("Save my paper") }
      (saved_paper(voter, 1), tab.texts(css(".points, .status, .field-error")))
    })

    expect outcomes[0] == outcomes[1]
  })
}

test "each press of Clear takes away its own day, and no other" with test_tabs {
  set_time_limit(2m)
  how = each(Press.click, :double_click, :double_tap, :enter)
  play_spring(() => {
    ann = member("ann")
    var kept: List<Int> = [6, 13, 20, 27]
    cast(ann, 1, in_april(kept.map(day => (day, day))))
    tab = ann.open_tab("/")
    for row in [1, 2, 0, 0] {
      press(tab, "Clear Tuesday {kept.remove(row)} April", how)
      expect tab.texts(css(".points")) == kept.map(points => "{points}")
    }
  })
}

test "Clear all takes the vote back, once it's saved" with test_tabs {
  play_autumn(() => {
    (ann, paper) = (member("ann"), in_september([(7, 37), (21, 20)]))
    cast(ann, 1, paper)
    tab = ann.open_tab("/")
    tab.click("Clear all")
    expect tab.is_visible("100 of 100 points left") and tab.texts(css(".status")) == [unsaved_line]
    expect saved_paper(ann, 1) == paper

    tab.click("Save my paper")
    expect tab.texts(css(".status")) == ["You haven't voted. Only you see your paper."]
    expect saved_paper(ann, 1).is_empty()
  })
}

test "a paper is saved whatever the network does" with test_tabs {
  play_spring(() => {
    ann = member("ann")
    tab = ann.open_tab("/")
    tab.click("Add points to Tuesday 6 April")
    tab.set_network(each(:lost_request(1), :lost_reply(1), :repeat(5s)))
    tab.click("Save my paper")
    wait(45s)
    expect tab.is_visible("Saved. You can revise it until closing.")
    expect saved_paper(ann, 1) == in_april([(6, 5)])
  })
}

test "leaving with unsaved points asks first" with test_tabs {
  play_spring(() => {
    tab = member("ann").open_tab("/")
    tab.click("Add points to Tuesday 6 April")
    tab.click("Your account")
    expect tab.address() == "/" and tab.browser_messages().any(it => it.contains("won't count"))
  })
}

test "a save that arrives after closing is refused, and the member is told" with test_tabs {
  play_spring(() => {
    ann = member("ann")
    wait_signed_in(fixtures.closing() - Clock.now() - 5s, [ann])
    tab = ann.open_tab("/")
    tab.click("Add points to Tuesday 6 April")
    tab.set_network(:offline)
    tab.click("Save my paper")
    wait(10s)
    tab.set_network(:ok)
    expect becomes_true(20s, () => tab.screen().contains("Voting has closed"))
    expect saved_paper(ann, 1).is_empty()
  })
}

test "a paper from another device isn't overwritten until the member says so" with test_tabs {
  play_spring(() => {
    ann = member("ann")
    tab = ann.open_tab("/")
    tab.click("Add points to Tuesday 6 April")
    cast(ann, 1, in_april([(27, 100)]))
    wait(2s)
    tab.click("Save my paper")
    expect saved_paper(ann, 1) == in_april([(27, 100)])
    tab.click("Keep mine")
    tab.click("Save my paper")
    expect saved_paper(ann, 1) == in_april([(6, 5)])
  })
}

test "Enter doesn't overwrite a paper from another device either" with test_tabs {
  play_spring(() => {
    ann = member("ann")
    tab = ann.open_tab("/")
    for day in [6, 13] { tab.click("Add points to Tuesday {day} April") }
    cast(ann, 1, in_april([(27, 100)]))
    wait(2s)
    tab.type("Points on Tuesday 6 April", each("0", "7"))
    tab.press("enter")
    expect saved_paper(ann, 1) == in_april([(27, 100)]) and tab.is_visible("Keep mine")
  })
}

// ## Whether the paper is called saved

const saved_line = "Saved. You can revise it until closing."
const unsaved_line = "Your changes aren't saved yet."
const seventh = "Points on Tuesday 7 September"

// Ann has saved 5 points on 7 September, and has come to her paper from the noticeboard.
fn play_saved(scene: fn(TestClient, BrowserTab)) {
  play_autumn(() => {
    ann = member("ann")
    cast(ann, 1, in_september([(7, 5)]))
    tab = ann.open_tab("/ballots")
    tab.click(role(:link, "Ballot"))
    scene(ann, tab)
  })
}

test "a number that's still being typed isn't called saved, and leaving asks first" with test_tabs {
  (typed, goes_back) = (each("40", ""), each(false, true))
  play_saved((_, tab) => {
    tab.type(seventh, typed)
    expect tab.texts(css(".status")) == [unsaved_line]
    expect tab.is_focused(seventh) and tab.value(seventh) == typed
    if goes_back { tab.back() } else { tab.reload() }
    expect tab.browser_messages().size == 1 and tab.address() == "/"
  })
}

test "typing the saved number back makes it saved again, and leaving asks nothing" with test_tabs {
  (has_left_the_field, goes_back) = (each(false, true), each(false, true))
  play_saved((_, tab) => {
    tab.type(seventh, "40")
    if has_left_the_field { tab.press("tab") }
    tab.type(seventh, "")
    expect tab.texts(css(".status")) == [unsaved_line] and tab.is_focused(seventh)
    tab.type(seventh, "5")

    // Once she has left the field, the calendar has 40 until she leaves it again.
    if has_left_the_field { tab.press("tab") }
    expect tab.texts(css(".status")) == [saved_line]
    if goes_back { tab.back() } else { tab.reload() }
    expect tab.browser_messages().is_empty()
  })
}

test "a field that keeps her number, while another device changes it, isn't called saved"
    with test_tabs {
  play_saved((ann, tab) => {
    tab.type(seventh, "5")
    cast(ann, 1, in_september([(7, 30)]))
    wait(2s)
    expect tab.value(seventh) == "5" and tab.texts(css(".status")) == [unsaved_line]
  })
}

table Typed  | text: Str {
  five       | "5"
  padded     | "05"
  forty      | "40"
  too_many   | "500"
  zero       | "0"
  nothing    | ""
  fraction   | "5.5"
  unreadable | "5e"
}

type Row = Int where 0 <= it <= 1

type Touch =
  | types(Row, Typed)
  | leaves_the_field
  | presses_enter
  | presses_save
  | adds_points
  | chooses_a_weekday
  | saves_elsewhere(Row)

type Touches = List<Touch> where it.size <= 8

test "whatever she does, the paper is called saved just while all of it is what the server holds" (
  touches: Touches,
) with test_tabs {
  set_time_limit(2m)
  play_saved((ann, tab) => {
    cast(ann, 1, in_september([(7, 5), (8, 40)]))
    tab.resize(1280, 1600)
    wait(2s)
    for touch in touches {
      rows = tab.count(css(".marks input"))
      match touch {
        :types(row, typed) => if row < rows { tab.type(field_in(row), typed.text) }
        :leaves_the_field => tab.focus("Save my paper")
        :presses_enter => if rows > 0 { tab.press_in(field_in(0), "enter") }
        :presses_save => tab.click("Save my paper")
        :adds_points => if tab.is_enabled(add_to_seventh) { tab.click(add_to_seventh) }
        :chooses_a_weekday => if tab.is_enabled("Every Friday") { tab.click("Every Friday") }
        :saves_elsewhere(row) => cast(ann, 1, in_september([(7, 5), (8 + row, 30)]))
      }

      wait(2s)
      held = saved_paper(ann, 1)
      fields = List.filled_by(tab.count(css(".marks input")), row => tab.value(field_in(row)))
      is_saved = fields.map(text => text.to_int() else 0) == held.map(mark => Int(mark.points))
        and tab.texts(css(".marked")) == held.map(mark => "{mark.day.day} Sep {mark.points}")
      expect tab.texts(css(".status")) == [
        if not is_saved {
          unsaved_line
        } else if held.is_empty() {
          "You haven't voted. Only you see your paper."
        } else {
          saved_line
        },
      ]
    }
  })
}

const add_to_seventh = "Add points to Tuesday 7 September"

fn field_in(row: Int) -> Text { css(".marks li:nth-child({row + 1}) input") }
