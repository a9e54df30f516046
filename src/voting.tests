import calls { ExportCall }
import tasks
import server/scenarios { TestClient, anonymous, kill, start, wait }
import ./account { joined }
import ./drafts { open_ballot }
import ./fixtures { paper_of, spring }
import ./main { play }
import ./people { greenkeeper, member, secretary }

with scenarios

pub fn saved_paper(voter: TestClient, number: Int) -> Paper {
  voter.send(Server.voting.my_paper(number)).paper
}

// Each pair is a day in April and its points.
pub fn vote(voter: TestClient, number: Int, marks: [(Int, Int)]) {
  _ = voter.send(Server.voting.save(number, Edit.of(saved_paper(voter, number), paper_of(marks))))
}

pub fn first_vote(marks: [(Int, Int)]) -> ExportCall<Paper> {
  Server.voting.save(1, Edit.of(paper_of([]), paper_of(marks)))
}

// Plays a scene in which the spring ballot is open, as number 1.
pub fn play_spring(scene: fn()) {
  play(() => {
    open_ballot(secretary(), spring())
    scene()
  })
}

test "a member may revise their paper, and spend all that they hold but no more" {
  play_spring(() => {
    ann = member("ann")
    vote(ann, 1, [(6, 60), (13, 40)])
    vote(ann, 1, [(27, 100)])
    expect vote(ann, 1, [(6, 1), (27, 100)]) fails e
      and e.message == "That comes to 101 points, and you hold 100."
    expect saved_paper(ann, 1) == paper_of([(27, 100)])
  })
}

test "points can't go on a day that no date would spoil" {
  play_spring(() => {
    ann = member("ann")
    for day in [4, 22, 25] {
      expect vote(ann, 1, [(day, 5)]) fails e and e.message.contains("only go on days")
    }
  })
}

test "a forged paper with negative points, or with a day twice, is refused" {
  play_spring(() => {
    ann = member("ann")
    (second, status) = each(
      (`{"day":"2027-04-07","points":1}`, 200),
      (`{"day":"2027-04-07","points":-1}`, 400),
      (`{"day":"2027-04-07","points":9223372036854775807}`, 400),
      (`{"day":"2027-04-06","points":1}`, 400),
    )
    marks = `[{"day":"2027-04-06","points":50},` + second + "]"
    body = `{"number":1,"change":{"was":[],"now":` + marks + "}}"
    expect ann.post("/_calls/voting/save", body).status() == status
  })
}

test "the greenkeeper, an applicant and a visitor have no vote" {
  play_spring(() => {
    voting = first_vote([(6, 10)])
    expect greenkeeper().send(voting) fails e and e.message == "Only members have a vote."
    expect joined("mal").send(voting) fails e and e.kind is :forbidden
    expect anonymous().send(voting) fails e and e.kind is :signed_out
  })
}

test "a paper can be revised until closing, and not after" {
  play_spring(() => {
    ann = member("ann")
    wait(59m)
    vote(ann, 1, [(6, 10)])
    wait(1m)
    expect vote(ann, 1, [(6, 20)]) fails e and e.message.contains("Voting has closed")
    expect vote(ann, 1, []) fails e and e.message.contains("Voting has closed")
    expect saved_paper(ann, 1) == paper_of([(6, 10)])
  })
}

test "of several devices that spend the same allowance at once, only one succeeds" {
  play_spring(() => {
    ann = member("ann")
    simulate(only: [], () => {
      replies = tasks.map_index(3, i => ann.post_call(first_vote([(6 + i, 100)])))
      expect replies.count(reply => reply.status() == 200) == 1
      expect spent(saved_paper(ann, 1)) == 100
    })
  })
}

test "a paper outlasts a restart, and a repeat of its save doesn't undo a later one" {
  play_spring(() => {
    ann = member("ann")
    same_call = ann.with_header("idempotency-key", "first")
    _ = same_call.send(first_vote([(6, 10)]))
    vote(ann, 1, [(7, 30)])
    kill()
    start([])
    _ = same_call.send(first_vote([(6, 10)]))
    expect saved_paper(ann, 1) == paper_of([(7, 30)])
  })
}
