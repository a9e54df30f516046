// Plays generated seasons on the real server, beside a plain model of the brief. The claims each
// cover one call, so this is what checks that the routes, the closing job and restarts fit
// together.
import server/scenarios { Checkpoint, TestClient, checkpoint, kill, start, wait }
import ../share/plan { Plan }
import ../share/terms { Terms, TieRule }
import ./ballots { PostedStage }
import ./helpers/clients { member, secretary, signed_in }
import ./helpers/fixtures { april, blank_paper, in_april, spring, voting_time }
import ./helpers/inbox { expect_reminded }
import ./helpers/steps { amend, cast, open_ballot, saved_costs, starting }
import ./main { play }

with scenarios

type Golfer = ann | bo | cy

// Days in April, and the spring ballot's start dates. Recovery takes 10 days, or 22 in a slow
// season, when every date spoils the 26th.
const playing_days = [5, 14, 21, 26]
const start_days = [5, 12, 26]

// Points go in fifteens, so that dates often tie and papers often come near the allowance.
type Lots = Int where 0 <= it <= 4
type Step = send(Golfer, lots: [Lots; 4]) | take_back(Golfer) | restart
type Steps = List<Step> where it.size <= 8

// How many other members vote, so that the turnout falls on both sides of five.
type Others = Int where 0 <= it <= 5

const other_names: List<Text> = ["di", "ed", "flo", "gus", "hal"]

// The work on a ballot, as its first day in April and its days of recovery, or none if it's off.
const works: [(Int, Int)?] = [none, some((5, 10)), some((12, 10)), some((15, 1)), some((14, 42))]

type Work = Int where 0 <= it < 5
type Lag = Int where 0 <= it <= 1

// `lag` is how many ballots back it goes, from the newest that has ended.
data Amending { lag: Lag, work: Work }

data Season {
  tie_rule: TieRule,
  steps: Steps,
  others: Others,
  is_slow: Bool,
  is_withdrawn: Bool,
  steps_are_on_last_day: Bool,
  amended_while_open: [Amending; 2],
  amended_afterward: [Amending; 3],
}

type Seasons = List<Season> where 2 <= it.size <= 4

test "season after season, the server agrees with a plain model" (seasons: Seasons) {
  set_time_limit(2m)
  play(() => {
    for golfer in Golfer.all { _ = member(golfer.name) }
    for name in other_names { _ = member(name) }
    var model = Model {}
    for season in seasons { play_season(edit model, season) }
  })
}

fn play_season(edit model: Model, season: Season) {
  since = checkpoint()
  var voting = open_season(model.history.size + 1, season)
  try_amendments(edit model, voting.number, season.amended_while_open)
  let_others_vote(edit voting, season.others)
  if season.steps_are_on_last_day { wait(voting_time - 23h) }
  take_steps(edit voting, season.steps, model.carried)

  if season.is_withdrawn {
    secretary().send(Server.ballots.withdraw(voting.number, "Frost"))
  }

  wait(voting_time + 1m)
  check_reminders(since, season)
  ended = if season.is_withdrawn {
    check_withdrawal(voting)
  } else {
    check_count(voting, season.tie_rule)
  }

  model.history.push(ended)
  try_amendments(edit model, voting.number, season.amended_afterward)
  if not season.is_withdrawn { model.carried = model.history[voting.number - 1].credits }
  check_statements(model)
}

// ## The model

// Each pair is a day in April and its points.
type Marks = List<(Int, Int)>

// The ballot that's open. The three golfers' papers come first, and are empty until they vote.
data Voting { number: Int, recovery_days: Int, papers: List<Marks> }

// A ballot that has ended. `credits` is saved, where the server works it out.
data Ended { is_counted: Bool, papers: List<Marks>, work: (Int, Int)?, credits: List<Int> }

// Points are followed for the three golfers and the first of the others, who often has the only
// paper.
data Model { history: List<Ended> = [], carried: List<Int> = [0, 0, 0, 0] }

fn cost(marks: [(Int, Int)], start_day: Int, recovery_days: Int) -> Int {
  marks.sum(((day, points)) => if start_day <= day < start_day + recovery_days {
    points
  } else {
    0
  })
}

fn credits_for(papers: [Marks], work: (Int, Int)?) -> List<Int> {
  (day, days) = work else return [0, 0, 0, 0]
  List.filled_by(4, who => if who < papers.size { cost(papers[who], day, days) } else { 0 })
}

// ## The steps of a season

fn golfers() -> List<TestClient> { Golfer.all.map(golfer => signed_in(golfer.name)) }

fn open_season(number: Int, season: Season) -> Voting {
  recovery_days = if season.is_slow { 22 } else { 10 }
  open_ballot(secretary(), Terms {
    ..spring(),
    recovery_days,
    closes_at: Clock.now() + voting_time,
    tie_rule: season.tie_rule,
  })

  Voting { number, recovery_days, papers: [[], [], []] }
}

fn let_others_vote(edit voting: Voting, others: Others) {
  for name in other_names[..others] {
    cast(signed_in(name), voting.number, in_april([(14, 1), (27, 1)]))
    voting.papers.push([(14, 1), (27, 1)])
  }
}

fn take_steps(edit voting: Voting, steps: [Step], carried: [Int]) {
  voters = golfers()
  for step in steps {
    match step {
      :send(golfer, lots) => {
        who = Int(golfer)
        marks = List.filled_by(4, i => (playing_days[i], 15 * lots[i])).filter(mark => mark.1 > 0)
        if try_paper(voters[who], voting, marks, 100 + carried[who]) { voting.papers[who] = marks }
      }
      :take_back(golfer) => {
        cast(voters[Int(golfer)], voting.number, blank_paper)
        voting.papers[Int(golfer)].clear()
      }
      :restart => {
        kill()
        start([])
      }
    }
  }
}

// Sends a paper, checks that it's refused just if the model says so, and returns whether it's
// saved.
fn try_paper(voter: TestClient, voting: Voting, marks: Marks, held: Int) -> Bool {
  if marks.sum(mark => mark.1) > held {
    expect cast(voter, voting.number, in_april(marks)) fails e
      and e.message.ends_with("you hold {held}.")
    return false
  }

  if marks.any(mark => start_days.all(day => cost([mark], day, voting.recovery_days) > 0)) {
    expect cast(voter, voting.number, in_april(marks)) fails e
      and e.message.contains("bumpy whichever date wins")
    return false
  }

  cast(voter, voting.number, in_april(marks))
  true
}

// `opened` is how many ballots have opened so far.
fn try_amendments(edit model: Model, opened: Int, amendings: [Amending]) {
  office = secretary()
  for amending in amendings { try_amending(office, edit model.history, opened, amending) }
}

fn try_amending(office: TestClient, edit history: List<Ended>, opened: Int, amending: Amending) {
  (number, work) = (history.size - amending.lag, works[amending.work])
  if number < 1 { return }

  edit ended = history[number - 1]
  plan: Plan = if work is some((day, days)) {
    starting(april(day), days: days)
  } else {
    :called_off
  }

  if not ended.is_counted {
    expect amend(office, plan, number: number) fails e and e.message.contains("has been counted")
  } else if work == ended.work {
    expect amend(office, plan, number: number) fails e
      and e.message.contains("nothing would change")
  } else {
    amend(office, plan, number: number)
    ended.work = work
    if number == opened { ended.credits = credits_for(ended.papers, work) }
  }
}

fn check_reminders(since: Checkpoint, season: Season) {
  is_reminded = season.steps_are_on_last_day or not season.is_withdrawn
  expect_reminded(
    since,
    if is_reminded { other_names + ["ann", "bo", "cy", "secretary"] } else { [] },
  )
}

fn latest_stage() -> PostedStage {
  secretary().send(Server.voting.latest())?.ballot.stage else panic("there's a ballot")
}

fn check_withdrawal(voting: Voting) -> Ended {
  expect latest_stage() == :withdrawn("Frost")
  Ended { is_counted: false, papers: voting.papers, work: none, credits: [] }
}

fn check_count(voting: Voting, tie_rule: TieRule) -> Ended {
  Voting { number, recovery_days, papers } = voting
  costs = start_days.map(day => (day, papers.sum(marks => cost(marks, day, recovery_days))))
  tied = costs.filter(one => costs.all(other => one.1 <= other.1))
  (winner, _) = tied[if tie_rule is :earliest { 0 } else { tied.size - 1 }]
  :counted(notice) = latest_stage() else panic("it isn't counted")
  expect notice.winner.day == winner and saved_costs(number) == costs.map(it => it.1)

  turnout = papers.count(marks => not marks.is_empty())
  if turnout < 5 {
    expect notice.totals is none
  } else {
    expect notice.totals is some(totals)
      and totals.charges.map(charge => (Int(charge.start.day), charge.cost)) == costs
      and totals.papers == turnout
  }

  work = some((winner, recovery_days))
  Ended { is_counted: true, papers, work, credits: credits_for(papers, work) }
}

fn check_statements(model: Model) {
  for who, voter in golfers() + [signed_in(other_names[0])] {
    statement = voter.send(Server.points.statement())
    expect statement.carried == model.carried[who]
    expect statement.entries.reversed().map(entry => entry.credited)
      == model.history.map(ended => if ended.is_counted { some(ended.credits[who]) } else { none })
  }
}
