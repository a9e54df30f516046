// The ways in which a member changes their paper before saving it.
import time { Date }
import ../../share/paper { Mark, Paper, spent }

pub fn points_on(paper: Paper, day: Date) -> Int {
  paper.first_where(mark => mark.day == day)?.points else 0
}

// Gives the day as near to `wanted` points as the allowance permits.
pub fn with_points(paper: Paper, day: Date, wanted: Int, allowance: Int) -> Paper {
  var marks: List<Mark> = paper.filter(mark => mark.day != day)
  points = min(wanted, allowance - spent(marks))
  if points > 0 { marks.push(Mark { day, points }) }
  marks.sorted_by(mark => mark.day)
}

// Shares the unspent points between `days`. If they don't divide evenly, the first days get one
// more.
pub fn spread_over(paper: Paper, days: [Date], allowance: Int) -> Paper {
  left = allowance - spent(paper)
  var spread = paper
  for i, day in days {
    share = left / days.size + if i < left % days.size { 1 } else { 0 }
    spread = with_points(spread, day, points_on(paper, day) + share, allowance)
  }

  spread
}
