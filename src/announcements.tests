import server/scenarios { Checkpoint, checkpoint, set_peer, wait }
import ./account { joined }
import ./ballots
import ./drafts { drafted, open_ballot }
import ./fixtures { in_september, light_tining, spring, voting_time }
import ./main { play }
import ./people { greenkeeper, invited, member, secretary }
import ./voting { cast, play_spring, vote }

with scenarios

fn letters_to(name: Str, since: Checkpoint) -> List<Text> {
  wait(20s)
  since.outgoing_calls("MAIL {name}@example.com").map(call => call.body)
}

test "a member is told when voting closes, by the club's clock, and then the result" {
  play(() => {
    (ann, office) = (member("ann"), secretary())
    since = checkpoint()
    _ = office.send(Server.drafts.open_voting(drafted(office, spring()), 2h))
    vote(ann, 1, [(6, 10)])
    wait(voting_time)
    [opening, result] = letters_to("ann", since) else panic("there should be two")
    expect opening.contains("Wednesday 3 March at 12:00")
      and opening.contains("https://app.example/ballots/1")
    expect result.contains("Monday 12 April 2027")
  })
}

// The leak tests in access.tests don't compare mail.
test "everyone gets the same letter, whether or not they voted or were credited" {
  play_spring(() => {
    (ann, _, _) = (member("ann"), member("bo"), greenkeeper())
    vote(ann, 1, [(6, 50), (20, 10), (27, 40)])
    (since, is_withdrawn) = (checkpoint(), each(false, true))
    if is_withdrawn { secretary().send(Server.ballots.withdraw(1, "Frost")) }
    wait(voting_time)
    news = if is_withdrawn {
      "This ballot has been withdrawn: Frost"
    } else {
      "By ballot of the members, the greens will be aerated on Monday 12 April 2027."
    }

    for name in ["ann", "bo", "greenkeeper"] {
      [letter] = letters_to(name, since) else panic("there should be one")
      expect letter.lines().filter(line => not line.is_blank()).join(" | ")
        == "Spring aeration | {news} | https://app.example/ballots/1 | The Golf Club"
    }
  })
}

test "a letter that waits for the relay is the same, however many have voted meanwhile" {
  turnout = each(0, 3)
  play(() => {
    (keeper, voters) = (greenkeeper(), ["ann", "bo", "cy"].map(name => member(name)))
    set_peer("smtp", :down)
    since = checkpoint()
    open_ballot(keeper, light_tining())
    for voter in voters[..turnout] { cast(voter, 1, in_september([(6, 70), (20, 30)])) }
    wait(24h)
    expect since.outgoing_calls("MAIL").is_empty()

    set_peer("smtp", :ok)
    wait(1h)
    expect since.outgoing_calls("MAIL").size == 5
    for name in ["ann", "bo", "cy", "greenkeeper", "secretary"] {
      [letter] = since.outgoing_calls("MAIL {name}@example.com") else panic("there should be one")
      expect letter.header("subject") == "Greens aeration: voting is open"
      expect letter.body.lines().filter(line => not line.is_blank()) == [
        "Light tining",
        "Put your points on the days that you most want smooth greens. Voting closes on Wednesday 3 March at 10:00.",
        "https://app.example/ballots/1",
        "The Golf Club",
      ]
    }
  })
}

test "members hear of a withdrawal, but not applicants or those who have left" {
  play_spring(() => {
    (_, _, (_, leaver_id)) = (member("ann"), joined("mal"), invited("bo"))
    secretary().send(Server.people.set_disabled(leaver_id, true))
    since = checkpoint()
    secretary().send(Server.ballots.withdraw(1, "Frost"))
    expect letters_to("ann", since) is [letter] and letter.contains("withdrawn: Frost")
    expect letters_to("mal", since).is_empty() and letters_to("bo", since).is_empty()
  })
}

test "nobody is mailed about a practice ballot" {
  play(() => {
    since = checkpoint()
    secretary().send(Server.club.load_sample())
    secretary().send(Server.ballots.withdraw(3, "Frost"))
    expect letters_to("secretary", since).is_empty()
  })
}
