import calls { Edit }
import server/scenarios {
  Behavior, Checkpoint, OutgoingCall, checkpoint, kill, listen_at, move_clock, set_peer,
  set_peer_behavior, start, wait,
}
import ../share/plan { Plan }
import ../share/terms { Terms }
import ./ballots
import ./drafts
import ./helpers/clients {
  five_names, greenkeeper, invited, joined, member, secretary, wait_signed_in,
}
import ./helpers/fixtures {
  autumn, in_april, in_september, light_tining, september, spring, voting_time,
}
import ./helpers/inbox {
  all_letters, expect_reminded, is_reminder, letters_to, only_letter, paragraphs, subject,
}
import ./helpers/relay { Meanwhile, is_complete, take_letter }
import ./helpers/scenes { play_autumn, play_counted, play_spring }
import ./helpers/steps { amend, cast, drafted, open_another, open_ballot, starting }
import ./main { play }
import ./people
import ./club

with scenarios

test "a member is told when voting closes, by the club's clock, and then the result" {
  play(() => {
    (ann, office) = (member("ann"), secretary())
    since = checkpoint()
    _ = office.send(Server.drafts.open_voting(drafted(office, spring()), 2h, :real))
    cast(ann, 1, in_april([(6, 10)]))
    wait(voting_time + 20s)
    [opening, reminder, result] =
      letters_to("ann", since).map(letter => letter.body) else panic("there should be three")
    expect opening.contains("Wednesday 3 March at 12:00")
      and opening.contains("https://app.example/ballots/1")
    expect reminder.contains("Wednesday 3 March at 12:00")
    expect result.contains("Monday 12 April 2027")
  })
}

// The leak tests in access.tests don't compare mail.
test "everyone gets the same letter, whether or not they voted or were credited" {
  play_spring(() => {
    (ann, _, _) = (member("ann"), member("bo"), greenkeeper())
    cast(ann, 1, in_april([(6, 50), (20, 10), (27, 40)]))
    wait(26h)  // until the reminders have gone, which reminders.tests compares
    (since, is_withdrawn) = (checkpoint(), each(false, true))
    if is_withdrawn { secretary().send(Server.ballots.withdraw(1, "Frost")) }
    wait(voting_time + 1m)
    news = if is_withdrawn {
      "This ballot has been withdrawn: Frost"
    } else {
      "By ballot of the members, the greens will be aerated on Monday 12 April 2027, with smooth greens again on Thursday 22 April 2027."
    }

    for name in ["ann", "bo", "greenkeeper"] {
      [letter] = letters_to(name, since) else panic("there should be one")
      expect paragraphs(letter).join(" | ")
        == "Spring aeration | {news} | https://app.example/ballots/1 | The Golf Club"
    }
  })
}

test "a letter that waits for the relay is the same, however many have voted meanwhile" {
  turnout = each(0, 3)
  play(() => {
    (keeper, voters) = (greenkeeper(), ["ann", "bo", "cy"].map(name => member(name)))
    set_peer("smtp", :down)
    since = checkpoint()
    open_ballot(keeper, light_tining())
    for voter in voters[..turnout] { cast(voter, 1, in_september([(6, 70), (20, 30)])) }
    wait(24h)
    expect all_letters(since).is_empty()

    set_peer("smtp", :ok)
    wait(1h)
    expect all_letters(since).size == 5 + 4
    expect_reminded(since, ["ann", "bo", "cy", "secretary"])
    for name in ["ann", "bo", "cy", "greenkeeper", "secretary"] {
      others = letters_to(name, since).filter(it => not is_reminder(it))
      [letter] = others else panic("there should be one")
      expect subject(letter) == "Greens aeration: voting is open"
      expect paragraphs(letter) == [
        "Light tining",
        "Put your points on the days that you most want smooth greens. Voting closes on Wednesday 3 March at 10:00.",
        "https://app.example/ballots/1",
        "The Golf Club",
      ]
    }
  })
}

test "a letter that waits for the relay goes by the club's name and its roll as they then are" {
  play(() => {
    (keeper, _, (_, bo_id)) = (greenkeeper(), member("ann"), invited("bo"))
    set_peer("smtp", :down)
    since = checkpoint()
    open_ballot(keeper, autumn())
    _ = secretary().send(Server.club.rename(Edit.of("The Golf Club", "Sandy Links")))
    secretary().send(Server.people.set_disabled(bo_id, true))
    wait(10m)
    set_peer("smtp", :ok)
    wait(1h)
    letter = only_letter(since, ["ann"])
    expect subject(letter) == opened and paragraphs(letter).last() == "Sandy Links"
  })
}

test "members hear of a withdrawal, but not applicants or those who have left" {
  play_spring(() => {
    (_, _, (_, leaver_id)) = (member("ann"), joined("mal"), invited("bo"))
    secretary().send(Server.people.set_disabled(leaver_id, true))
    since = checkpoint()
    secretary().send(Server.ballots.withdraw(1, "Frost"))
    wait(1m)
    expect letters_to("ann", since) is [letter] and letter.body.contains("withdrawn: Frost")
    expect letters_to("mal", since).is_empty() and letters_to("bo", since).is_empty()
  })
}

test "nobody is mailed about a practice ballot" {
  play(() => {
    since = checkpoint()
    secretary().send(Server.club.load_sample())
    amend(secretary(), :called_off, number: 2)
    secretary().send(Server.ballots.withdraw(3, "Frost"))
    wait(20s)
    expect letters_to("secretary", since).is_empty()
  })
}

test "an amendment is mailed to the same people as a result, with what stands and the reason" {
  play_counted((keeper, _) => {
    (_, (_, leaver_id)) = (joined("mal"), invited("flo"))
    secretary().send(Server.people.set_disabled(leaver_id, true))
    since = checkpoint()
    expect amend(keeper, starting(september(6))) fails _
    amend(keeper, starting(september(8)), reason: "Waterlogged greens")
    wait(20s)
    letter = only_letter(since, five_names)
    expect subject(letter) == "Greens aeration: notice amended"
    expect paragraphs(letter) == [
      "Autumn aeration",
      "The date of the work now stands as Wednesday 8 September 2027, with smooth greens again on Saturday 18 September 2027.",
      "Reason: Waterlogged greens",
      "Each member is credited with their points in this recovery period, in place of their earlier credit.",
      "https://app.example/ballots/1",
      "The Golf Club",
    ]
  })
}

test "a letter that calls the work off says whether the credits have moved" {
  (is_settled, credits) = each(
    (false, "With the work called off, this ballot credits no points."),
    (true, "The credits stay as they were, because a later ballot had already opened."),
  )
  play_counted((keeper, _) => {
    if is_settled { open_another() }
    wait(1m)
    since = checkpoint()
    amend(keeper, :called_off)
    wait(20s)
    expect paragraphs(only_letter(since, five_names))[1..4]
      == ["The work has been called off.", "Reason: Rain", credits]
  })
}

test "of the letters that wait for the relay, only the one that still stands is sent" {
  (plans, news): (List<Plan>, Str) = each(
    (
      [],
      "By ballot of the members, the greens will be aerated on Monday 6 September 2027, with smooth greens again on Thursday 16 September 2027.",
    ),
    (
      [starting(september(8)), starting(september(8), days: 14)],
      "The date of the work now stands as Wednesday 8 September 2027, with smooth greens again on Wednesday 22 September 2027.",
    ),
    ([:called_off, starting(september(6)), :called_off], "The work has been called off."),
  )
  play_autumn(() => {
    (keeper, _) = (greenkeeper(), member("ann"))
    wait_signed_in(voting_time - 1h, [keeper])
    set_peer("smtp", :down)
    since = checkpoint()
    wait_signed_in(2h, [keeper])
    for plan in plans { amend(keeper, plan) }
    wait(24h)
    set_peer("smtp", :ok)
    wait(1h)
    expect paragraphs(only_letter(since, ["ann"]))[1] == news
  })
}

// ## The order of letters

const withdrawn = "Greens aeration: ballot withdrawn"
const opened = "Greens aeration: voting is open"

// The autumn ballot is open and its letters have gone. The scene is given everyone on the roll.
fn play_mailed(people: Int, scene: fn([Text])) {
  play(() => {
    (office, invitees) = (secretary(), List.filled_by(people - 1, i => "golfer{i}"))
    for name in invitees {
      office.send(Server.people.invite(name, "{name}@example.com", :member))
    }

    open_ballot(office, autumn())
    wait(1m)
    scene(invitees + ["secretary"])
  })
}

fn withdraw_and_reopen(after: Duration) {
  office = secretary()
  office.send(Server.ballots.withdraw(1, "The dates were wrong"))
  wait(after)
  open_ballot(office, autumn())
}

test "after an outage, everyone hears of a withdrawal before the opening that followed it" {
  set_time_limit(2m)
  (back_after, restarts) = (each(10s, 30s, 90s), each(false, true))
  play_mailed(40, everyone => {
    set_peer("smtp", :down)
    since = checkpoint()
    withdraw_and_reopen(30s)
    if restarts {
      kill()
      start([])
    }

    wait(back_after)
    set_peer("smtp", :ok)
    wait(10m)
    for name in everyone {
      expect letters_to(name, since).map(subject) == [withdrawn, opened]
    }
  })
}

test "after an outage, two withdrawals come first, and nobody is called to the ballot between" {
  play_mailed(3, everyone => {
    set_peer("smtp", :down)
    since = checkpoint()
    withdraw_and_reopen(0s)
    secretary().send(Server.ballots.withdraw(2, "Frost"))
    open_ballot(secretary(), autumn())
    wait(90s)
    set_peer("smtp", :ok)
    wait(1h)
    for name in everyone {
      letters = letters_to(name, since)
      expect letters.map(subject) == [withdrawn, withdrawn, opened]
      expect letters.map(ballot_of) is [1, 2, 3] | [2, 1, 3]
    }
  })
}

test "an address that the relay keeps refusing holds up nobody else's letters" {
  set_time_limit(2m)
  status = each(451, 550)
  play_mailed(40, everyone => {
    set_peer("smtp", :down)
    since = checkpoint()
    withdraw_and_reopen(30s)
    wait(30s)
    set_peer("smtp", :ok)
    set_peer_behavior("smtp", Behavior { response: :status(status), path: "golfer0@example.com" })
    wait(10m)
    expect letters_to("golfer0", since).is_empty()
    for name in everyone[1..] {
      expect letters_to(name, since).map(subject) == [withdrawn, opened]
    }
  })
}

test "nobody is called to a vote that closed while the server and the relay were down" {
  play(() => {
    for name in ["ann", "bo"] { _ = member(name) }
    set_peer("smtp", :down)
    since = checkpoint()
    open_ballot(secretary(), autumn())
    wait(1m)
    kill()
    wait(voting_time + 2h)
    set_peer("smtp", :ok)
    simulate(only: [], () => {
      start([])
      wait(20s)
    })

    for name in ["ann", "bo", "secretary"] {
      expect letters_to(name, since).map(subject) == ["Greens aeration: the result"]
    }
  })
}

// `next_step` opens a ballot, or withdraws the one that's open.
type Event =
  | next_step
  | relay_fails
  | relay_defers
  | relay_loses_answers
  | relay_recovers
  | restart
  | day_passes

type Pause = Int where 0 <= it <= 90
type Events = List<(Event, Pause)> where it.size <= 10

// When each ballot stopped taking votes, and whether that was by a withdrawal.
data Ending { at: Moment, is_withdrawal: Bool = false }

// No outage lasts three days, after which a letter would be given up.
fn play_out(events: [(Event, Pause)]) -> List<Ending> {
  var endings = List<Ending>(), days = 0
  for (event, seconds) in events {
    match event {
      :next_step => if endings.last() is some(last) and Clock.now() < last.at {
        secretary().send(Server.ballots.withdraw(endings.size, "Frost"))
        endings[endings.size - 1] = Ending { at: Clock.now(), is_withdrawal: true }
      } else {
        closes_at = Clock.now() + voting_time
        open_ballot(secretary(), Terms { ..autumn(), closes_at })
        endings.push(Ending { at: closes_at })
      }
      :relay_fails => set_peer("smtp", :down, optional: true)
      :relay_defers => set_peer("smtp", :status(451), optional: true)
      :relay_loses_answers => set_peer("smtp", :drop, optional: true)
      :relay_recovers => set_peer("smtp", :ok, optional: true)
      :restart => {
        kill()
        start([])
      }
      :day_passes => if days < 2 {
        wait(25h)
        days += 1
      }
    }

    wait(1s * seconds)
  }

  set_peer("smtp", :ok, optional: true)
  wait(1h)
  endings
}

fn ballot_of(letter: OutgoingCall) -> Int {
  link = paragraphs(letter).first_where(line => line.contains("/ballots/")) else panic("no link")
  link.cut_last('/').1?.to_int() else panic("no number")
}

test "however letters are held up, none calls to a vote that's over, and no withdrawal is late or lost" (
  events: Events,
) {
  set_time_limit(2m)
  play(() => {
    for name in ["ann", "bo"] { _ = member(name) }
    since = checkpoint()
    endings = play_out([(Event.next_step, 5), (:relay_fails, 0)] + events)
    for name in ["ann", "bo", "secretary"] {
      letters = letters_to(name, since)
      for i, letter in letters {
        number = ballot_of(letter)
        if subject(letter) == opened or is_reminder(letter) {
          expect letter.at <= endings[number - 1].at.ms()
        }

        if subject(letter) == withdrawn {
          expect letters[..i].all(
            earlier => ballot_of(earlier) <= number or subject(earlier) == withdrawn
          )
        }
      }

      for i, ending in endings {
        expect ending.is_withdrawal
          == letters.any(letter => ballot_of(letter) == i + 1 and subject(letter) == withdrawn)
      }
    }
  })
}

test "whatever fails as a withdrawal and an opening go, the opening comes last" {
  set_time_limit(5m)
  play_mailed(2, everyone => {
    set_peer("smtp", :down)
    since = checkpoint()
    withdraw_and_reopen(0s)
    set_peer("smtp", :ok)
    simulate(() => wait(5s))
    wait(1h)
    for name in everyone {
      got = letters_to(name, since).map(subject)
      expect got.first() == withdrawn and got.last() == opened and got == got.sorted()
    }
  })
}

test "an opening isn't completed if its ballot ends while the relay is slow to start" {
  meanwhile = each(Meanwhile.nothing, :withdrawal, :closing)
  play(() => {
    listen_at("relay", 2525)
    start(["SMTP=127.0.0.1:2525"])
    open_ballot(secretary(), autumn())
    wait(1s)
    if meanwhile is :withdrawal { secretary().send(Server.ballots.withdraw(1, "Frost")) }
    if meanwhile is :closing { move_clock(voting_time) }
    letter = take_letter()
    expect letter.contains("Subject: {opened}") or letter.is_empty()
    expect is_complete(letter) == (meanwhile is :nothing)
  })
}

test "a letter is given up after three days of relay failure, and then holds up no other" {
  (outage, expected): (Duration, List<Text>) = each((71h, [withdrawn, opened]), (73h, []))
  play_mailed(2, everyone => {
    set_peer("smtp", :down)
    since = checkpoint()
    secretary().send(Server.ballots.withdraw(1, "Frost"))
    open_ballot(secretary(), Terms { ..autumn(), closes_at: Clock.now() + 240h })
    wait(outage)
    set_peer("smtp", :ok)
    wait(1h)
    secretary().send(Server.ballots.withdraw(2, "Frost"))
    open_ballot(secretary(), Terms { ..autumn(), closes_at: Clock.now() + 240h })
    wait(1m)
    for name in everyone {
      expect letters_to(name, since).map(subject) == expected + [withdrawn, opened]
    }
  })
}
