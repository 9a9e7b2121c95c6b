// The feed table, as everyone reads it.
import fields
import locale
import extra/data_table
import ../../share/feed_table { DailyRation, FeedTable, Pellet }
import ../../src/account
import ../../src/feed
import ./layout { Shell }
import ./pellets { PelletSize }
import ./tables

data StageRow { from_week: Int, until_week: Int, pellet: Pellet, grams: DailyRation }

StageRow is fields.Fields

fn rows_of(table: FeedTable) -> List<StageRow> {
  var rows = List<StageRow>(), from_week = 1
  for stage in table.stages {
    until_week = stage.until_week
    rows.push(StageRow { from_week, until_week, pellet: stage.pellet, grams: stage.grams })
    from_week = until_week + 1
  }

  rows
}

view FeedScreen() at "/feed" in Shell {
  live current = await Server.feed.current()
  live is_staff = await Server.account.is_staff()
  live columns = [
    tables.drawn("age", "Weeks since stocking"),
    data_table.column("pellet", "Pellet", sortable: false),
    data_table.column("grams", "Per fish, per day", sortable: false),
    tables.figure("weekly", "Per 1,000 fish, per week"),
  ]
  live table =
    data_table.table(rows_of(@current), row => "{row.until_week}", @columns, tables.one_page)

  <title>"Feed table"</title>
  <header>
    <hgroup>
      <h1>"Feed table"</h1>
      <p>
        "A sack holds {@current.sack_kg} kg. Fish that are kept past week {@current.weeks()} stay on the last row."
      </p>
    </hgroup>
    if @is_staff {
      <a class="button primary" href="/feed/edit">"Change the table"</a>
    }
  </header>
  <data_table.Table table={@table} label="Feed table" cards={false}>
    view cell(row, field) {
      match field {
        "age" if row.from_week == row.until_week => "Week {row.from_week}"
        "age" => "Weeks {row.from_week}–{row.until_week}"
        "pellet" => <PelletSize pellet={row.pellet}/>
        "grams" => "{row.grams} g"
        else => "{locale.number(F64(row.grams.units * 7) / 100.0, decimals: 1)} kg"
      }
    }
  </data_table.Table>
}
