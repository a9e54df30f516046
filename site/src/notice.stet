// A ballot's result, set out to be pinned up in the clubhouse.
import fields
import icons { Icon }
import time { Date }
import extra/data_table
import ../../share/period { Period }
import ../../share/plan { Plan, effect_on_credits }
import ../../share/terms { Terms }
import ../../src/ballots { Notice, PostedAmendment }
import ../../src/club
import ../../src/count { Charge, Totals }
import ./words

pub fn standing_plan(terms: Terms, notice: Notice) -> Plan {
  notice.amendments.last()?.plan else :aerate(terms.period(notice.winner))
}

pub view ResultNotice(number: Int, terms: Terms, notice: Notice) {
  live period = terms.period(notice.winner)
  live about = Server.club.about()

  <article class="notice light">
    <header>
      <span class="crest"><Icon name={icons.land_plot}/></span>
      <p class="club-name">{@about?.name else ""}</p>
      <p class="eyebrow">
        if notice.amendments.is_empty() { "Notice to members" } else { "Amended notice to members" }
      </p>
      <h1>{terms.title}</h1>
    </header>
    if notice.amendments.last() is some(latest) {
      <AmendedPlan plan={latest.plan}/>
      <Amendments amendments={notice.amendments}/>
      <div class="declared">
        <h2>"The ballot's result, before it was amended"</h2>
        <p class="won">
          "The ballot was won by {words.start_and_length(@period)}. For what now stands, see the top of this notice."
        </p>
        <Declaration terms={terms} notice={notice}/>
      </div>
    } else {
      <p class="centered">
        "Notice is hereby given that, by ballot of the members, the greens will be aerated on"
      </p>
      <WorkDate period={@period}/>
      <Declaration terms={terms} notice={notice}/>
      <p>
        "Points on the days that will be spoiled have been added to those members' allowances for the next ballot."
      </p>
    }
    <footer><span>"Ballot No. {number}"</span><i>"By order of the Greens Committee"</i></footer>
  </article>
}

view WorkDate(period: Period) {
  <p class="chosen">{words.full_date(period.start)}</p>
  <p class="recovery">
    "The Head Greenkeeper has allowed {words.days(period.days)} for their recovery, and expects them to be running true again on {words.long_date(period.first_smooth_day())}."
  </p>
}

view AmendedPlan(plan: Plan) {
  match plan {
    :aerate(period) => {
      <p class="centered">
        "Notice is hereby given that, by amendment, the date for aerating the greens now stands as"
      </p>
      <WorkDate period={period}/>
    }
    :called_off => {
      <p class="centered">
        "Notice is hereby given that, by amendment, the aeration of the greens is"
      </p>
      <p class="chosen">"Called off"</p>
    }
  }
}

view Amendments(amendments: List<PostedAmendment>) {
  <div class="amendments">
    <h2>"Amendments"</h2>
    <ol>
      for amendment in amendments {
        <li>
          <AmendmentText amendment={amendment}/>
          // What an earlier one did to the credits may no longer be so.
          if not amendment.moves_credit or amendment.position == amendments.size {
            <p class="credits">{effect_on_credits(amendment.plan, amendment.moves_credit)}</p>
          }
        </li>
      }
    </ol>
  </div>
}

pub view AmendmentText(amendment: PostedAmendment) {
  <p class="posted">"Posted on {words.full_date(words.day_of(amendment.posted_at))}"</p>
  <p class="plan">{words.plan_in_full(amendment.plan)}</p>
  <p class="reason">"Reason: {amendment.reason}"</p>
}

// The count, which no amendment changes.
view Declaration(terms: Terms, notice: Notice) {
  live closed = "The ballot closed on {words.moment(terms.closes_at)}"
  live is_amended = not notice.amendments.is_empty()

  if notice.totals is some(totals) {
    <p class="closing">
      "{@closed}, {totals.papers.with_commas()} papers having been returned. Each date was charged all the points that fell within its recovery period, as follows."
    </p>
    <Costs terms={terms} winner={notice.winner} charges={totals.charges} is_amended={@is_amended}/>
    <p class="verdict">{verdict(terms, notice.winner, totals, @is_amended)}</p>
  } else {
    <p class="closing">
      "{@closed}. Each date was charged all the points that fell within its recovery period."
    </p>
    <p>"The costs are withheld because fewer than five papers were returned."</p>
  }
}

fn verdict(terms: Terms, winner: Date, totals: Totals, is_amended: Bool) -> Text {
  (date, cost) = (words.long_date(winner), totals.winning_cost)
  chosen = if is_amended { "was duly chosen" } else { "is duly chosen" }
  cheapest = totals.charges.count(charge => charge.cost == cost)
  if cheapest == 1 {
    return "{date}, being the least costly at {words.points(cost)}, {chosen}."
  }

  "With {cheapest} dates tied at {words.points(cost)}, the {terms.tie_rule.name} of them, {date}, {chosen}, under the rule that was fixed when voting opened."
}

data CostRow { id: Text, start: Text, bumpy: Text, cost: Int, is_chosen: Bool }

CostRow is fields.Fields

view Costs(terms: Terms, winner: Date, charges: List<Charge>, is_amended: Bool) {
  live rows = charges.map(charge => CostRow {
    id: "{charge.start}",
    start: words.short_date(charge.start),
    bumpy: words.span(terms.period(charge.start)),
    cost: charge.cost,
    is_chosen: charge.start == winner,
  })

  live columns = [
    data_table.column("start", "Start date", sortable: false),
    data_table.column("bumpy", "Recovery", sortable: false),
    data_table.column("cost", "Points", sortable: false),
  ]
  live table = data_table.table(@rows, row => row.id, @columns)
  live dearest = max(1, charges.map(charge => charge.cost).max() else 1)

  <data_table.Table table={@table} label="The cost of each date" cards={false} class="costs">
    view cell(row, field) {
      match field {
        "start" => <span class.winner={row.is_chosen}>
          {row.start} if row.is_chosen {
            <small>
              if is_amended { " won" } else { " chosen" }
            </small>
          }
        </span>
        "bumpy" => "{row.bumpy}"
        else => <span class="cost" class.winner={row.is_chosen}>
          <svg class="track" viewBox="0 0 100 5" aria-hidden="true">
            <rect width={row.cost * 100 / @dearest} height="5"/>
          </svg>
          <span class="figure">{row.cost.with_commas()}</span>
        </span>
      }
    }
  </data_table.Table>
}
