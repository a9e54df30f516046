// Every ballot that the club has held.
import fields
import time { Date }
import extra/data_table
import ../../src/ballots { PostedBallot }
import ./layout { Shell }
import ./notice { standing_plan }
import ./words

data Row { number: Int, title: Text, closing_day: Date, outcome: Text }

Row is fields.Fields

fn row_of(ballot: PostedBallot) -> Row {
  Row {
    number: ballot.number,
    title: ballot.terms.title,
    closing_day: words.day_of(ballot.terms.closes_at),
    outcome: match ballot.stage {
      :open => "Voting is open"
      :counted(notice) => {
        mark = if notice.amendments.is_empty() { "" } else { " (amended)" }
        match standing_plan(ballot.terms, notice) {
          :aerate(period) => "Aeration on {words.full_date(period.start)}{mark}"
          :called_off => "Aeration called off{mark}"
        }
      }
      :withdrawn(_) => "Withdrawn"
    },
  }
}

view Noticeboard() at "/ballots" in Shell {
  live posted = await Server.ballots.list()
  live columns = [
    data_table.column("title", "Ballot", cell_class: "wrap"),
    data_table.column("outcome", "Outcome", sortable: false, cell_class: "wrap"),
    data_table.column("closing_day", "Closing day"),
    data_table.column("number", "No."),
  ]
  live table =
    data_table.table(@posted.map(row_of), row => "{row.number}", @columns, default_sort: "-number")

  <title>"Noticeboard"</title>
  <hgroup>
    <h1>"Noticeboard"</h1><p>"Every ballot that the club has held, and what it decided."</p>
  </hgroup>
  <data_table.Table table={@table} label="Ballots" empty="Nothing has been posted yet.">
    view cell(row, field) {
      match field {
        "title" => <a class="row-link" href="/ballots/{row.number}">{row.title}</a>
        "closing_day" => "{words.day_and_month(row.closing_day)} {row.closing_day.year}"
        else => "{@table.cell_text(row, field)}"
      }
    }
  </data_table.Table>
  if @table.page_count > 1 { <data_table.Footer table={@table}/> }
}
