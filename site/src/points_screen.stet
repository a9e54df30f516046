// A member's allowance, and how it came about.
import extra/data_table
import ../../share/paper { base_allowance }
import ../../src/points
import ./layout { Shell }

view PointsScreen() at "/points" in Shell {
  live statement = await Server.points.statement()
  live columns = [
    data_table.column("title", "Ballot", cell_class: "wrap"),
    data_table.column("number", "No."),
    data_table.column("held", "You held"),
    data_table.column("placed", "You placed"),
    data_table.column("credited", "Spoiled and credited"),
  ]
  live table = data_table.table(
    @statement.entries,
    entry => "{entry.number}",
    @columns,
    default_sort: "-number",
  )

  <title>"My points"</title>
  <hgroup>
    <h1>"My points"</h1>
    <p>
      "Spoiled points are added to your allowance for the next ballot, and that one only. An amendment can change them until that ballot opens. Nobody else can see this page."
    </p>
  </hgroup>
  <dl class="stats">
    <div><dt>"Every member gets"</dt><dd>"{base_allowance}"</dd></div>
    <div><dt>"Spoiled last time"</dt><dd>"+ {@statement.carried}"</dd></div>
    <div>
      <dt>
        if @statement.is_voting_open { "Yours in this ballot" } else { "Yours in the next ballot" }
      </dt>
      <dd>"{base_allowance + @statement.carried}"</dd>
    </div>
  </dl>
  <data_table.Table
    table={@table}
    label="Your points in each ballot"
    empty="There hasn't been a ballot yet."
  >
    view cell(entry, field) {
      match field {
        "title" => <a class="row-link" href="/ballots/{entry.number}">{entry.title}</a>
        "credited" if entry.is_withdrawn => <span class="muted">"Withdrawn"</span>
        "credited" if entry.credited is none => <span class="muted">"Still open"</span>
        else => "{@table.cell_text(entry, field)}"
      }
    }
  </data_table.Table>
  if @table.page_count > 1 { <data_table.Footer table={@table}/> }
}
