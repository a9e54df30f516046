// Plays generated seasons on the real server, beside a plain model of the brief. The claims each
// cover one call, so this is what checks that the routes, the closing job and restarts fit
// together.
import server/scenarios { TestClient, checkpoint, kill, start, wait }
import ../share/plan { Plan }
import ../share/terms { Terms, TieRule }
import ./helpers/clients { member, secretary, signed_in }
import ./helpers/fixtures { april, blank_paper, in_april, spring, voting_time }
import ./helpers/inbox { expect_reminded }
import ./helpers/steps { amend, cast, open_ballot, saved_costs, starting }
import ./main { play }

with scenarios

type Golfer = ann | bo | cy

// Days in April, and the spring ballot's start dates. Recovery takes 10 days, or 22 in a slow
// season, when every date spoils the 26th.
const playing_days = [5, 14, 21, 26]
const start_days = [5, 12, 26]

// Points go in fifteens, so that dates often tie and papers often come near the allowance.
type Lots = Int where 0 <= it <= 4
type Step = send(Golfer, lots: [Lots; 4]) | take_back(Golfer) | restart
type Steps = List<Step> where it.size <= 8

// How many other members vote, so that the turnout falls on both sides of five.
type Others = Int where 0 <= it <= 5

const other_names: List<Text> = ["di", "ed", "flo", "gus", "hal"]

// The work on a ballot, as its first day in April and its days of recovery, or none if it's off.
const works: [(Int, Int)?] = [none, some((5, 10)), some((12, 10)), some((15, 1)), some((14, 42))]

type Work = Int where 0 <= it < 5
type Lag = Int where 0 <= it <= 1

// `lag` is how many ballots back it goes, from the newest that has ended.
data Amending { lag: Lag, work: Work }

data Season {
  tie_rule: TieRule,
  steps: Steps,
  others: Others,
  is_slow: Bool,
  is_withdrawn: Bool,
  steps_are_on_last_day: Bool,
  amended_while_open: [Amending; 2],
  amended_afterward: [Amending; 3],
}

type Seasons = List<Season> where 2 <= it.size <= 4

fn cost(marks: [(Int, Int)], start_day: Int, recovery_days: Int) -> Int {
  marks.sum(((day, points)) => if start_day <= day < start_day + recovery_days {
    points
  } else {
    0
  })
}

// What the model keeps of a ballot that has ended. `credits` is saved, where the server works it
// out.
data Ended {
  is_counted: Bool,
  papers: List<List<(Int, Int)>>,
  work: (Int, Int)?,
  credits: List<Int>,
}

// These are for the three golfers and the first of the others, who often has the only paper.
fn credits_for(papers: [List<(Int, Int)>], work: (Int, Int)?) -> List<Int> {
  (day, days) = work else return [0, 0, 0, 0]
  List.filled_by(4, who => if who < papers.size { cost(papers[who], day, days) } else { 0 })
}

// `opened` is how many ballots have opened so far.
fn try_amending(office: TestClient, edit history: List<Ended>, opened: Int, amending: Amending) {
  (number, work) = (history.size - amending.lag, works[amending.work])
  if number < 1 { return }

  edit ended = history[number - 1]
  plan: Plan = if work is some((day, days)) {
    starting(april(day), days: days)
  } else {
    :called_off
  }

  if not ended.is_counted {
    expect amend(office, plan, number: number) fails e and e.message.contains("has been counted")
  } else if work == ended.work {
    expect amend(office, plan, number: number) fails e
      and e.message.contains("nothing would change")
  } else {
    amend(office, plan, number: number)
    ended.work = work
    if number == opened { ended.credits = credits_for(ended.papers, work) }
  }
}

test "season after season, the server agrees with a plain model" (seasons: Seasons) {
  set_time_limit(2m)
  play(() => {
    var office = secretary(), golfers = Golfer.all.map(golfer => member(golfer.name))
    for name in other_names { _ = member(name) }
    var carried: List<Int> = [0, 0, 0, 0], history = List<Ended>()
    for index, season in seasons {
      (number, recovery_days) = (index + 1, if season.is_slow { 22 } else { 10 })
      since = checkpoint()
      open_ballot(office, Terms {
        ..spring(),
        recovery_days,
        closes_at: Clock.now() + voting_time,
        tie_rule: season.tie_rule,
      })

      for amending in season.amended_while_open {
        try_amending(office, edit history, number, amending)
      }

      var papers = List.filled(3, List<(Int, Int)>())
      for name in other_names[..season.others] {
        cast(signed_in(name), number, in_april([(14, 1), (27, 1)]))
        papers.push([(14, 1), (27, 1)])
      }

      if season.steps_are_on_last_day { wait(voting_time - 23h) }
      golfers = Golfer.all.map(golfer => signed_in(golfer.name))
      for step in season.steps {
        match step {
          :send(golfer, lots) => {
            who = Int(golfer)
            marks =
              List.filled_by(4, i => (playing_days[i], 15 * lots[i])).filter(mark => mark.1 > 0)
            banks_points =
              marks.any(mark => start_days.all(day => cost([mark], day, recovery_days) > 0))
            if marks.sum(mark => mark.1) > 100 + carried[who] {
              expect cast(golfers[who], number, in_april(marks)) fails e
                and e.message.ends_with("you hold {100 + carried[who]}.")
            } else if banks_points {
              expect cast(golfers[who], number, in_april(marks)) fails e
                and e.message.contains("bumpy whichever date wins")
            } else {
              cast(golfers[who], number, in_april(marks))
              papers[who] = marks
            }
          }
          :take_back(golfer) => {
            cast(golfers[Int(golfer)], number, blank_paper)
            papers[Int(golfer)].clear()
          }
          :restart => {
            kill()
            start([])
          }
        }
      }

      if season.is_withdrawn { secretary().send(Server.ballots.withdraw(number, "Frost")) }
      wait(voting_time + 1m)
      office = secretary()
      golfers = Golfer.all.map(golfer => signed_in(golfer.name))
      is_reminded = season.steps_are_on_last_day or not season.is_withdrawn
      expect_reminded(
        since,
        if is_reminded { other_names + ["ann", "bo", "cy", "secretary"] } else { [] },
      )

      shown = office.send(Server.voting.latest()) else panic("there's a ballot")
      if season.is_withdrawn {
        expect shown.ballot.stage == :withdrawn("Frost")
        history.push(Ended { is_counted: false, papers, work: none, credits: [] })
      } else {
        costs = start_days.map(day => (day, papers.sum(marks => cost(marks, day, recovery_days))))
        tied = costs.filter(one => costs.all(other => one.1 <= other.1))
        (winner, _) = tied[if season.tie_rule is :earliest { 0 } else { tied.size - 1 }]
        :counted(notice) = shown.ballot.stage else panic("it isn't counted")
        expect notice.winner.day == winner and saved_costs(number) == costs.map(it => it.1)
        turnout = papers.count(marks => not marks.is_empty())
        if turnout < 5 {
          expect notice.totals is none
        } else {
          expect notice.totals is some(totals)
            and totals.charges.map(charge => (Int(charge.start.day), charge.cost)) == costs
            and totals.papers == turnout
        }

        work = some((winner, recovery_days))
        history.push(Ended { is_counted: true, papers, work, credits: credits_for(papers, work) })
      }

      for amending in season.amended_afterward {
        try_amending(office, edit history, number, amending)
      }

      if not season.is_withdrawn { carried = history[index].credits }

      for who, voter in golfers + [signed_in(other_names[0])] {
        statement = voter.send(Server.points.statement())
        expect statement.carried == carried[who]
        expect statement.entries.reversed().map(entry => entry.credited)
          == history.map(ended => if ended.is_counted { some(ended.credits[who]) } else { none })
      }
    }
  })
}
