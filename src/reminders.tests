import server/scenarios {
  Checkpoint, OutgoingCall, PeerResponse, checkpoint, kill, listen_at, set_disk_fault, set_peer,
  start, wait, write_bytes, write_bytes_until,
}
import ../share/terms { Terms, UtcOffset }
import ./ballots
import ./club
import ./drafts
import ./helpers/clients { greenkeeper, id_of, joined, member, secretary, signed_in }
import ./helpers/fixtures { autumn, closing, in_september, march }
import ./helpers/inbox {
  all_letters, expect_reminded, is_reminder, letters_to, only_letter, paragraphs, subject,
}
import ./helpers/relay { Meanwhile, is_complete, take_letter }
import ./helpers/scenes { play_autumn }
import ./helpers/steps { cast, drafted, open_ballot }
import ./main { play }
import ./people
import ./voting

with scenarios

const voters: List<Text> = ["ann", "bo", "secretary"]

// Waits for this time in March, by UTC.
fn wait_until(day: Int, time: Duration) { wait(march(day).start_of_day() + time - Clock.now()) }

// The autumn ballot closes at 10:00 on 3 March. The scene is given a point after its opening
// letters.
fn play_open(utc_offset: UtcOffset = 0s, scene: fn(Checkpoint)) {
  play(() => {
    (_, _, keeper) = (member("ann"), member("bo"), greenkeeper())
    _ = keeper.send(Server.drafts.open_voting(drafted(keeper, autumn()), utc_offset, :real))
    wait(1m)
    scene(checkpoint())
  })
}

fn wording(closing: Str, number: Int = 1) -> List<Text> {
  [
    "Autumn aeration",
    "Voting closes on {closing}. Any points carried from the last ballot are lost unless they're used in this one.",
    "Who has voted is secret, so everyone with a vote gets this reminder. If you've already saved your paper, it counts, and you can change it until closing.",
    "https://app.example/ballots/{number}",
    "The Golf Club",
  ]
}

test "those with a vote are reminded 24 hours before closing, and given that by the club's clock" {
  (utc_offset, closing): (UtcOffset, Str) =
    each((0s, "Wednesday 3 March at 10:00"), (2h, "Wednesday 3 March at 12:00"))
  play_open(utc_offset: utc_offset, since => {
    wait_until(2, 9h + 59m + 59s)
    expect all_letters(since).is_empty()
    wait_until(2, 10h + 1m)
    expect_reminded(since, voters)
    for letter in all_letters(since) { expect paragraphs(letter) == wording(closing) }

    reminded = checkpoint()
    wait_until(3, 10h + 5m)
    expect subject(only_letter(reminded, ["ann", "bo"])) == "Greens aeration: the result"
  })
}

// The leak tests in access.tests don't compare mail.
test "the same reminders go to the same people, whoever has voted" {
  turnout = each(1, 3)
  play_open(since => {
    for name in voters[..turnout] { cast(signed_in(name), 1, in_september([(7, 20)])) }
    wait_until(2, 10h + 5m)
    expect_reminded(since, voters)
    for letter in all_letters(since) {
      expect paragraphs(letter) == wording("Wednesday 3 March at 10:00")
    }
  })
}

test "reminders go by the roll as it stands when they're due, even if they wait for the relay" {
  is_held_up = each(false, true)
  play_open(since => {
    for name in ["cy", "di", "ed"] { _ = joined(name) }
    wait_until(2, 9h)
    office = secretary()
    office.send(Server.people.set_role(id_of(office, "cy"), :member))
    office.send(Server.people.set_disabled(id_of(office, "bo"), true))
    if is_held_up { set_peer("smtp", :down) }
    wait_until(2, 11h)
    secretary().send(Server.people.set_role(id_of(secretary(), "di"), :member))
    set_peer("smtp", :ok, optional: true)
    wait_until(3, 11h)
    expect_reminded(since, ["ann", "cy", "secretary"])
  })
}

test "a member who was invited after the opening is reminded, without having accepted" {
  play_open(since => {
    secretary().send(Server.people.invite("Cy", "cy@example.com", :member))
    secretary().send(Server.people.invite("Di", "di@example.com", :greenkeeper))
    wait_until(2, 10h + 5m)
    expect_reminded(since, voters + ["cy"])
  })
}

test "someone who loses their vote while the relay is down isn't reminded" {
  play_open(since => {
    set_peer("smtp", :down)
    wait_until(2, 11h)
    office = secretary()
    office.send(Server.people.set_disabled(id_of(office, "ann"), true))
    office.send(Server.people.set_role(id_of(office, "bo"), each(:greenkeeper, :applicant)))
    set_peer("smtp", :ok)
    wait_until(3, 11h)
    expect_reminded(since, ["secretary"])
  })
}

test "reminders go when the server is back, and a restart sends no more" {
  play_open(since => {
    wait_until(2, 9h)
    kill()
    wait_until(2, 15h)
    start([])
    wait(1m)
    expect_reminded(since, voters)
    wait_until(2, 16h)
    start([])
    wait_until(3, 11h)
    expect_reminded(since, voters)
  })
}

test "if the server is down until after closing, there's just the result" {
  play_open(since => {
    wait_until(2, 9h)
    kill()
    wait_until(3, 11h)
    simulate(only: [], () => {
      start([])
      wait(20s)
    })

    expect subject(only_letter(since, ["ann", "bo"])) == "Greens aeration: the result"
  })
}

test "reminders go when the relay is back, even in the last minutes" {
  (day, back_at) = each((2, 12h), (3, 9h + 57m))
  play_open(since => {
    wait_until(2, 9h)
    set_peer("smtp", :down)
    wait_until(day, back_at)
    expect all_letters(since).is_empty()
    set_peer("smtp", :ok)
    wait(2m)
    expect_reminded(since, voters)
  })
}

test "if the ballot ends while the relay is down, there's just the letter that says how" {
  is_withdrawn = each(true, false)
  play_open(since => {
    wait_until(2, 9h)
    set_peer("smtp", :down)
    wait_until(2, 11h)
    if is_withdrawn { secretary().send(Server.ballots.withdraw(1, "Frost")) }
    wait_until(if is_withdrawn { 2 } else { 3 }, 12h)
    set_peer("smtp", :ok)
    wait_until(4, 12h)
    news = if is_withdrawn { "ballot withdrawn" } else { "the result" }
    expect subject(only_letter(since, ["ann", "bo"])) == "Greens aeration: {news}"
  })
}

test "a withdrawn ballot has no reminder, and the next has its own" {
  play_open(since => {
    wait_until(2, 9h)
    secretary().send(Server.ballots.withdraw(1, "Frost"))
    open_ballot(secretary(), Terms { ..autumn(), closes_at: march(5).start_of_day() + 18h })
    wait_until(4, 17h + 59m)
    expect_reminded(since, [])
    wait_until(4, 18h + 1m)
    expect_reminded(since, voters)
    for letter in all_letters(since).filter(is_reminder) {
      expect paragraphs(letter) == wording("Friday 5 March at 18:00", number: 2)
    }
  })
}

test "a practice ballot's last day passes with no mail" {
  play(() => {
    (_, office) = (member("ann"), secretary())
    since = checkpoint()
    office.send(Server.club.load_sample())
    wait(office.send(Server.voting.numbered(3)).ballot.terms.closes_at + 1h - Clock.now())
    expect secretary().send(Server.voting.numbered(3)).ballot.stage is :counted(_)
    expect all_letters(since).is_empty()
  })
}

// ## Failures while a reminder is on its way

test "a reminder that the relay takes, and never confirms, isn't sent again" {
  (response, restarts) = (each(PeerResponse.drop, :stall), each(false, true))
  play_open(since => {
    set_peer("smtp", response)
    wait_until(2, 10h + 5m)
    if restarts {
      kill()
      start([])
    }

    set_peer("smtp", :ok)
    wait_until(3, 11h)
    expect_reminded(since, voters)
    expect since.was_logged("may have been lost")
  })
}

test "a reminder that the relay refuses is tried again" {
  status = each(421, 451, 550)
  play_open(since => {
    set_peer("smtp", :status(status))
    wait_until(2, 12h)
    set_peer("smtp", :ok)
    wait(10m)
    expect_reminded(since, voters)
  })
}

test "whatever fails as the reminders go, nobody gets two, or loses one unless that's logged" {
  set_time_limit(5m)
  play_open(since => {
    wait_until(2, 10h - 1s)
    simulate(() => wait(3s))
    wait(1h)
    for name in voters { expect letters_to(name, since).count(is_reminder) <= 1 }

    sent = all_letters(since).count(is_reminder)
    expect sent == voters.size or since.was_logged("may have been lost")
  })
}

test "a deploy as the reminders go loses none" {
  delay = 1ms * each(0..20)
  play_open(since => {
    wait_until(2, 10h - 1s)
    set_disk_fault(:slow(3ms))
    wait_until(2, 10h + delay)
    start([])
    wait(5m)
    expect_reminded(since, voters)
  })
}

// Plays a scene from this time in March, when the server comes back with one reminder to send. It
// connects to a relay that the scene plays, and waits to be greeted.
fn play_relay(day: Int, time: Duration, scene: fn()) {
  play_autumn(() => {
    wait(1m)
    kill()
    wait_until(day, time)
    listen_at("relay", 2525)
    start(["SMTP=127.0.0.1:2525"])
    scene()
  })
}

test "a reminder that's refused after its last line is sent again" {
  refusal = each("421 closing", "451 try later", "554 not today")
  play_relay(2, 11h, () => {
    expect is_complete(take_letter())
    _ = write_bytes("relay", "{refusal}\r\n", 1s)
    listen_at("relay", 2525)
    expect is_complete(take_letter())
  })
}

test "a reminder isn't completed if its ballot ends while the relay is slow to start" {
  meanwhile = each(Meanwhile.nothing, :withdrawal, :closing)
  play_relay(3, 10h - 20s, () => {
    wait(if meanwhile is :closing { 25s } else { 5s })
    if meanwhile is :withdrawal { secretary().send(Server.ballots.withdraw(1, "Frost")) }
    letter = take_letter()
    expect not letter.contains("Subject: Greens aeration: the result")
    expect is_complete(letter) == (meanwhile is :nothing)
  })
}

test "a reminder isn't completed if closing comes while the disk is slow to mark it" {
  play_relay(3, 10h - 5s, () => {
    wait(1s)
    set_disk_fault(:slow(6s))
    expect not is_complete(take_letter())
  })
}
