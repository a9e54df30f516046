// A ballot's result, set out to be pinned up in the clubhouse.
import fields
import icons { Icon }
import time { Date }
import extra/data_table
import ../../share/terms { Terms }
import ../../src/ballots { Notice }
import ../../src/club
import ../../src/count { Charge, Totals }
import ./words

pub view ResultNotice(number: Int, terms: Terms, notice: Notice) {
  live period = terms.period(notice.winner)
  live closed = "The ballot closed on {words.moment(terms.closes_at)}"
  live about = Server.club.about()

  <article class="notice light">
    <header>
      <span class="crest"><Icon name={icons.land_plot}/></span>
      <p class="club-name">{@about?.name else ""}</p>
      <p class="eyebrow">"Notice to members"</p>
      <h1>{terms.title}</h1>
    </header>
    <p class="centered">
      "Notice is hereby given that, by ballot of the members, the greens will be aerated on"
    </p>
    <p class="chosen">{words.full_date(@period.start)}</p>
    <p class="recovery">
      "The Head Greenkeeper has allowed {words.days(@period.days)} for their recovery, and expects them to be running true again on {words.long_date(@period.first_smooth_day())}."
    </p>
    if notice.totals is some(totals) {
      <p class="closing">
        "{@closed}, {totals.papers.with_commas()} papers having been returned. Each date was charged all the points that fell within its recovery period, as follows."
      </p>
      <Costs terms={terms} winner={notice.winner} charges={totals.charges}/>
      <p class="verdict">{verdict(terms, notice.winner, totals)}</p>
    } else {
      <p class="closing">
        "{@closed}. Each date was charged all the points that fell within its recovery period."
      </p>
      <p>"The costs are withheld because fewer than five papers were returned."</p>
    }
    <p>
      "Points on the days that will be spoiled have been added to those members' allowances for the next ballot."
    </p>
    <footer><span>"Ballot No. {number}"</span><i>"By order of the Greens Committee"</i></footer>
  </article>
}

fn verdict(terms: Terms, winner: Date, totals: Totals) -> Text {
  (date, cost) = (words.long_date(winner), totals.winning_cost)
  cheapest = totals.charges.count(charge => charge.cost == cost)
  if cheapest == 1 {
    return "{date}, being the least costly at {words.points(cost)}, is duly chosen."
  }

  "With {cheapest} dates tied at {words.points(cost)}, the {terms.tie_rule.name} of them, {date}, is duly chosen, under the rule that was fixed when voting opened."
}

data CostRow { id: Text, start: Text, bumpy: Text, cost: Int, is_chosen: Bool }

CostRow is fields.Fields

view Costs(terms: Terms, winner: Date, charges: List<Charge>) {
  live rows = charges.map(charge => CostRow {
    id: "{charge.start}",
    start: words.short_date(charge.start),
    bumpy: words.span(terms.period(charge.start)),
    cost: charge.cost,
    is_chosen: charge.start == winner,
  })

  live columns = [
    data_table.column("start", "Start date", sortable: false),
    data_table.column("bumpy", "Recovery", sortable: false),
    data_table.column("cost", "Points", sortable: false),
  ]
  live table = data_table.table(@rows, row => row.id, @columns)
  live dearest = max(1, charges.map(charge => charge.cost).max() else 1)

  <data_table.Table table={@table} label="The cost of each date" cards={false} class="costs">
    view cell(row, field) {
      match field {
        "start" => <span class.winner={row.is_chosen}>
          {row.start} if row.is_chosen { <small>" chosen"</small> }
        </span>
        "bumpy" => "{row.bumpy}"
        else => <span class="cost" class.winner={row.is_chosen}>
          <svg class="track" viewBox="0 0 100 5" aria-hidden="true">
            <rect width={row.cost * 100 / @dearest} height="5"/>
          </svg>
          <span class="figure">{row.cost.with_commas()}</span>
        </span>
      }
    }
  </data_table.Table>
}
