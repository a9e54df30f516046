// The steps in a ballot's life, by the calls that the page would make.
import calls { Edit, ExportCall, Seen }
import time { Date }
import server/scenarios { Reply, TestClient, stored_rows }
import ../../share/paper { Paper }
import ../../share/period { Period, RecoveryDays }
import ../../share/plan { Plan }
import ../../share/terms { Terms }
import ../amendments { Proposal, Standing }
import ../club
import ../drafts { BallotKind, DraftBallot }
import ../state { Reason }
import ../voting { OwnPaper }
import ./clients { member, secretary }
import ./fixtures { blank_paper, in_april, spring, voting_time }

// ## Opening

pub fn drafted(keeper: TestClient, terms: Terms) -> Seen<DraftBallot> {
  Seen.of(DraftBallot { id: keeper.send(Server.drafts.add(terms)), terms })
}

pub fn open_ballot(keeper: TestClient, terms: Terms) {
  _ = keeper.send(Server.drafts.open_voting(drafted(keeper, terms), 0s, kind_shown(keeper)))
}

pub fn kind_shown(keeper: TestClient) -> BallotKind {
  if keeper.send(Server.club.about()).is_sample { :practice } else { :real }
}

// Opens a ballot on the spring ballot's dates, which closes `voting_time` from now.
pub fn open_another() {
  open_ballot(secretary(), Terms { ..spring(), closes_at: Clock.now() + voting_time })
}

// Leaves no ballot open, and the next will be practice, as number 4.
pub fn load_and_count_sample() {
  office = secretary()
  office.send(Server.club.load_sample())
  office.send(Server.club.count_sample_now(3))
}

// ## Voting and counting

pub fn own(voter: TestClient, number: Int) -> OwnPaper {
  voter.send(Server.voting.numbered(number)).own else panic("they have no vote")
}

pub fn saved_paper(voter: TestClient, number: Int) -> Paper { own(voter, number).paper }

pub fn cast(voter: TestClient, number: Int, paper: Paper) {
  _ = voter.send(Server.voting.save(number, Edit.of(saved_paper(voter, number), paper)))
}

// The call that saves someone's first paper in ballot 1.
pub fn first_vote(paper: Paper) -> ExportCall<Paper> {
  Server.voting.save(1, Edit.of(blank_paper, paper))
}

// Returns Ann and Bo. 12 April will win, which spoils 25 of her points and none of his.
pub fn ann_and_bo_vote() -> (TestClient, TestClient) {
  (ann, bo) = (member("ann"), member("bo"))
  cast(ann, 1, in_april([(6, 30), (13, 25), (27, 35)]))
  cast(bo, 1, in_april([(28, 15)]))
  (ann, bo)
}

// Reads each date's cost from the server's disk, since a small ballot's are never sent.
pub fn saved_costs(number: Int = 1) -> List<Int> {
  row = stored_rows("ballots").first_where(it => it.key == "{number}") else panic("it isn't saved")
  saved = Reply { end: :status(200), body: row.value }
  charges = "stage.counted.charges"
  List.filled_by(saved.int_at("{charges}.size"), i => saved.int_at("{charges}.{i}.cost"))
}

// ## Amending

pub fn starting(day: Date, days: RecoveryDays = 10) -> Plan { :aerate(Period { start: day, days }) }

pub fn as_it_stands(keeper: TestClient, number: Int = 1) -> Seen<Standing> {
  Seen.of(keeper.send(Server.amendments.standing(number)))
}

pub fn amend(keeper: TestClient, plan: Plan, reason: Reason = "Rain", number: Int = 1) {
  keeper.send(Server.amendments.post(as_it_stands(keeper, number), Proposal { plan, reason }))
}
