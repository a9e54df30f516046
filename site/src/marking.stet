// The ways in which a member changes their paper before saving it.
import time { Date }
import ../../share/paper { Mark, Paper, spent }

pub fn points_on(paper: Paper, day: Date) -> Int {
  claim result == placed_on(paper, day)

  proof each_day_has_one_mark(paper)
  paper.first_where(mark => mark.day == day)?.points else 0
}

// Gives the day as near to `wanted` points as the allowance permits.
pub fn with_points(paper: Paper, day: Date, wanted: Int, allowance: Int) -> Paper {
  spec elsewhere = total(paper) - placed_on(paper, day)
  claim placed_on(result, day) == max(0, min(wanted, allowance - elsewhere))
  claim total(result) == elsewhere + placed_on(result, day)

  // No press or typed number disturbs another day, or takes a paper over the allowance.
  claim every other: Date {
    other == day or placed_on(result, other) == placed_on(paper, other)
  }

  claim if total(paper) <= allowance { total(result) <= allowance }

  var marks: List<Mark> = paper.filter(mark => mark.day != day)
  prove total(marks) == elsewhere and placed_on(marks, day) == 0
  points = min(wanted, allowance - spent(marks))
  if points > 0 { marks.push(Mark { day, points }) }
  marks.sorted_by(mark => mark.day)
}

// Shares the unspent points between `days`. If they don't divide evenly, the first days get one
// more.
pub fn spread_over(paper: Paper, days: [Date], allowance: Int) -> Paper {
  spec unspent = allowance - total(paper)
  claim if unspent >= 0 and days.all_distinct(day => day) {
    every i in 0..days.size {
      gain(paper, result, days[i]) == fair_share(unspent, days.size, i)
    }
  }

  // Every point is placed and no more, no day loses any, and the other days are left alone.
  claim if unspent >= 0 and not days.is_empty() { total(result) == allowance }
  claim if unspent >= 0 {
    every day: Date { gain(paper, result, day) >= 0 }
  }

  claim every day: Date { days.has(day) or gain(paper, result, day) == 0 }

  left = allowance - spent(paper)
  var spread: Paper = paper
  for i, day in days {
    invariant every other: Date { days[..i].has(other) or gain(paper, spread, other) == 0 }
    invariant if left >= 0 {
      every other: Date { gain(paper, spread, other) >= 0 }
    }

    invariant if left >= 0 and days.size > 0 {
      total(spread) == total(paper) + i * (left / days.size) + min(i, left % days.size)
    }

    invariant if left >= 0 and days.all_distinct(it => it) {
      every j in 0..i {
        gain(paper, spread, days[j]) == fair_share(left, days.size, j)
      }
    }

    share = left / days.size + if i < left % days.size { 1 } else { 0 }
    wanted = points_on(spread, day) + share
    spread = with_points(spread, day, wanted, allowance)
  }

  spread
}

// ## What the claims mean

spec fn total(marks: [Mark]) -> Int { marks.sum(mark => mark.points) }

spec fn placed_on(marks: [Mark], day: Date) -> Int {
  marks.sum(mark => if mark.day == day { mark.points } else { 0 })
}

spec fn gain(before: [Mark], after: [Mark], day: Date) -> Int {
  placed_on(after, day) - placed_on(before, day)
}

spec fn fair_share(points: Int, days: Int, position: Int) -> Int {
  if days <= 0 { return 0 }
  if position < points % days { points / days + 1 } else { points / days }
}

proof fn each_day_has_one_mark(marks: [Mark]) {
  require every j in 0..marks.size {
    every i in 0..j { marks[i].day != marks[j].day }
  }

  claim every mark in marks { placed_on(marks, mark.day) == mark.points }

  if marks.last() is some(last) {
    each_day_has_one_mark(marks[..marks.size - 1])
    prove placed_on(marks[..marks.size - 1], last.day) == 0
  }
}
