// The ballots that the tests use. A scene starts on Monday 1 March 2027, just after 09:00 UTC.
import time { Date }
import ../../share/paper { Mark, Paper }
import ../../share/terms { Terms }

pub fn march(day: Int) -> Date { Date.of(2027, 3, day) else panic("not a day in March") }
pub fn april(day: Int) -> Date { Date.of(2027, 4, day) else panic("not a day in April") }
pub fn may(day: Int) -> Date { Date.of(2027, 5, day) else panic("not a day in May") }
pub fn september(day: Int) -> Date { Date.of(2027, 9, day) else panic("not a day in September") }

pub const voting_time = 49h

// That's 10:00 on Wednesday 3 March.
pub fn closing() -> Moment { march(1).start_of_day() + 9h + voting_time }

// Its recovery periods are 5 to 14, 12 to 21, and 26 April to 5 May, so the first two overlap.
pub fn spring() -> Terms {
  Terms {
    title: "Spring aeration",
    note: "",
    starts: [april(5), april(12), april(26)],
    recovery_days: 10,
    closes_at: closing(),
    tie_rule: :earliest,
  }
}

// Each of its dates spoils just that day.
pub fn light_tining() -> Terms {
  Terms {
    ..spring(),
    title: "Light tining",
    starts: [september(6), september(13), september(20)],
    recovery_days: 1,
  }
}

// Its recovery periods are 6 to 15 and 13 to 22 September, so both dates spoil the 13th to the
// 15th.
pub fn autumn() -> Terms {
  Terms { ..spring(), title: "Autumn aeration", starts: [september(6), september(13)] }
}

pub const blank_paper: Paper = []

// Each pair is a day of the month and its points.
pub fn in_april(marks: [(Int, Int)]) -> Paper {
  marks.map(((day, points)) => Mark { day: april(day), points })
}

pub fn in_september(marks: [(Int, Int)]) -> Paper {
  marks.map(((day, points)) => Mark { day: september(day), points })
}
