// Each pair is a day in April and its points.
fn paper_of(marks: [(Int, Int)]) -> Paper {
  marks.map(((day, points)) => Mark { day: april(day), points })
}

fn april(day: Int) -> Date { Date.of(2027, 4, day) else panic("not a day in April") }

test "any number that's typed gives a day from nothing up to what's left" {
  before = paper_of([(6, 30), (7, 5), (8, 10)])
  expect with_points(before, april(7), Int.max_value(), 100)
    == paper_of([(6, 30), (7, 60), (8, 10)])
  for wanted in [0, -1, Int.min_value()] {
    expect with_points(before, april(7), wanted, 100) == paper_of([(6, 30), (8, 10)])
  }
}

test "with fewer points than days, the first days get one each" {
  spread = spread_over(paper_of([(20, 98)]), [april(6), april(13), april(20), april(27)], 100)
  expect spread == paper_of([(6, 1), (13, 1), (20, 98)])
}

test "a day that's listed twice gets both of its shares" {
  expect spread_over(paper_of([]), [april(6), april(6)], 101) == paper_of([(6, 101)])
}

type Day = Int where 1 <= it <= 6
type Press = put(Day, wanted: Int) | spread(List<Day>)

// The claims are about calls that return, and these would panic if a paper came out of order.
test "any run of presses leaves a paper that's in order and within the allowance" (
  presses: List<Press>,
  carried: u8,
) {
  allowance = 100 + Int(carried)
  var marked = paper_of([])
  for press in presses {
    marked = match press {
      :put(day, wanted) => with_points(marked, april(day), wanted, allowance)
      :spread(days) => spread_over(marked, days.map(day => april(day)), allowance)
    }

    expect spent(marked) <= allowance
  }
}
