// The count, which charges each date and picks the winner.
import server/store
import ../share/paper { Paper, points_within, spoiled }
import ../share/period { StartDate }
import ../share/terms { Terms, TieRule }

pub data Charge { start: StartDate, cost: Int }

// This is all that's kept of a count. It has no names, and only totals by recovery period. Its
// fields are private, so that no other module can read a small ballot's figures.
pub type Count { charges: List<Charge>, winner: Charge, papers: Int }

pub Count is store.Row

// `charges` are earliest first.
pub data Totals { charges: List<Charge>, winning_cost: Int, papers: Int }

// With fewer papers, the totals would say too much about each one.
const least_papers_for_totals = 5

pub fn Count.winning_date(self) -> StartDate {
  claim result == @winner.start

  @winner.start
}

pub fn Count.totals(self) -> Totals? {
  claim (result is none) == (@papers < 5)
  claim if result is some(shown) {
    shown.papers == @papers
      and shown.winning_cost == @winner.cost
      and is_permutation(shown.charges, @charges)
      and every i in 1..shown.charges.size { shown.charges[i - 1].start <= shown.charges[i].start }
  }

  if @papers < least_papers_for_totals { return none }

  Totals {
    charges: @charges.sorted_by(charge => charge.start),
    winning_cost: @winner.cost,
    papers: @papers,
  }
}

// What's saved, however few the papers were. Only claims can call these.
pub spec fn Count.saved_charges(self) -> [Charge] { @charges }
pub spec fn Count.saved_papers(self) -> Int { @papers }

pub fn of(terms: Terms, papers: [Paper]) -> Count {
  // Each date on offer is charged all the points that fall within its recovery period.
  claim result.charges.map(charge => charge.start) == terms.starts
  claim every charge in result.charges {
    charge.cost == papers.sum(paper => points_within(paper, charge.start, terms.recovery_days))
  }

  claim result.papers == papers.size

  // The winner is one of them, none is cheaper, and the tie rule chooses between equals.
  claim result.charges.has(result.winner)
  claim every other in result.charges { result.winner.cost <= other.cost }
  claim every other in result.charges {
    if other.cost == result.winner.cost {
      match terms.tie_rule {
        :earliest => result.winner.start.day_number() <= other.start.day_number()
        :latest => result.winner.start.day_number() >= other.start.day_number()
      }
    }
  }

  charges = terms.starts.map(start => Charge {
    start,
    cost: papers.sum(paper => spoiled(paper, terms.period(start))),
  })

  Count { winner: cheapest(charges, terms.tie_rule), charges, papers: papers.size }
}

fn cheapest(charges: [Charge], tie_rule: TieRule) -> Charge {
  charges.min_by(charge => (charge.cost, place_in_a_tie(charge.start, tie_rule)))
    else panic("a ballot has at least two dates")
}

fn place_in_a_tie(start: StartDate, tie_rule: TieRule) -> Int {
  match tie_rule {
    :earliest => start.day_number()
    :latest => -start.day_number()
  }
}
