// A member's ballot paper: the points that they've put on each day.
import time { Date }
import ./period { Period, StartDate }

// Every member has this many points in every ballot, on top of any that they carry into it.
pub const base_allowance = 100

// An allowance grows by at most 100 a ballot, so nobody meets this limit. It keeps sums in range.
pub type Points = Int where 1 <= it <= 1_000_000, "Put at least one point on a day."

pub data Mark { day: Date, points: Points }

pub type Paper = List<Mark> where is_in_order(it), "List each day once, in order."

fn is_in_order(marks: [Mark]) -> Bool {
  claim result == every j in 0..marks.size {
    every i in 0..j { marks[i].day < marks[j].day }
  }

  for i in 1..marks.size {
    if marks[i].day <= marks[i - 1].day { return false }
  }

  true
}

pub fn spent(paper: [Mark]) -> Int { paper.sum(mark => mark.points) }

// The points that would be spoiled if the greens were bumpy for this period.
pub fn spoiled(paper: [Mark], period: Period) -> Int {
  claim result == points_within(paper, period.start, period.days)

  // Nobody is charged or credited more than they spent, or less than nothing.
  claim 0 <= result <= paper.sum(mark => mark.points)

  paper.sum(mark => if period.covers(mark.day) { mark.points } else { 0 })
}

// The brief's rule, written without the helpers that the code uses.
pub spec fn points_within(paper: [Mark], start: StartDate, days: Int) -> Int {
  first = start.day_number()
  paper.sum(mark => if first <= mark.day.day_number() < first + days { mark.points } else { 0 })
}
