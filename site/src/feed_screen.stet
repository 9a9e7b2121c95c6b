// The feed table, as everyone reads it.
import fields
import locale
import extra/data_table
import ../../share/feed_table { DailyRation, FeedTable, Pellet }
import ../../src/account
import ../../src/feed
import ./layout { Shell }
import ./pellets { PelletSize }
import ./tables

data StageRow { from_week: Int, until_week: Int, pellet: Pellet, grams: DailyRation }

StageRow is fields.Fields

fn rows_of(table: FeedTable) -> List<StageRow> {
  var rows = List<StageRow>(), from_week = 1
  for stage in table.stages {
    until_week = stage.until_week
    rows.push(StageRow { from_week, until_week, pellet: stage.pellet, grams: stage.grams })
    from_week = until_week + 1
  }

  rows
}

view FeedScreen() at "/feed" in Shell {
  live current = await Server.feed.current()
  live is_staff = await Server.account.is_staff()

  <title>"Feed table"</title>
  <header>
    <hgroup>
      <h1>"Feed table"</h1>
      <p>
        "A sack holds {@current.sack_kg} kg. Fish that are kept past week {@current.weeks()} stay on the last row."
      </p>
    </hgroup>
    if @is_staff {
      <a class="button primary" href="/feed/edit">"Change the table"</a>
    }
  </header>
  <div class="columns">
    <section class="wide"><h2>"Pellet and ration by age"</h2><Stages current={@current}/></section>
    <section><h2>"How your sacks are worked out"</h2><Explanation/></section>
  </div>
}

view Explanation() {
  <ol class="steps">
    <li>"Each day's ration is your fish count times the grams for their age."</li>
    <li>
      "Monday's boat brings the feed for Monday to Sunday. If the fish move up a size that week, it brings both."
    </li>
    <li>"We take off what should remain in your opened sacks of the same size."</li>
    <li>"You get the fewest whole sacks that cover the rest."</li>
  </ol>
}

view Stages(current: FeedTable) {
  live columns = [
    tables.drawn("age", "Since stocking"),
    tables.drawn("pellet", "Pellet"),
    tables.figure("grams", "Daily, per fish"),
    tables.figure("weekly", "Weekly, per 1,000"),
  ]
  live table =
    data_table.table(rows_of(current), row => "{row.until_week}", @columns, tables.one_page)

  <data_table.Table table={@table} label="Feed table" class="stages-table" cards={false}>
    view cell(row, field) {
      match field {
        "age" if row.from_week == row.until_week => "Week {row.from_week}"
        "age" => "Weeks {row.from_week}–{row.until_week}"
        "pellet" => <PelletSize pellet={row.pellet}/>
        "grams" => "{row.grams} g"
        else => "{locale.number(F64(row.grams.units * 7) / 100.0, decimals: 1)} kg"
      }
    }
  </data_table.Table>
}
