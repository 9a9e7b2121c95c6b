// The sacks of each size that the coming boats will carry, so that the depot can stock up.
import fields
import extra/data_table
import ../../share/feed_table { Pellet }
import ../../share/weeks
import ../../src/depot { WeekTotal }
import ./layout { Shell }
import ./pellets { PelletSize }
import ./sack_chart { Bar, SackChart }
import ./tables
import ./words

view ForecastScreen() at "/totals" in Shell {
  live forecast = await Server.depot.forecast()
  live bars = @forecast.boats.map(boat => Bar { week: boat.week, sacks: boat.sacks })
  live sizes = sack_chart.sizes_in(@bars)

  <title>"Weekly totals"</title>
  <header>
    <hgroup>
      <h1>"Weekly totals"</h1>
      <p>"Sacks for {@forecast.boats.size} weeks, at today's fish counts."</p>
    </hgroup>
  </header>
  if @sizes.is_empty() {
    <div class="empty">
      "No sacks are ordered for these weeks. They'll show here as farmers order."
    </div>
  } else {
    <dl class="stats compact">
      for pellet in @sizes key pellet.units {
        <StillToLoad boats={@forecast.boats} pellet={pellet}/>
      }
    </dl>
    <section>
      <h2>"Sacks on each boat"</h2>
      <SackChart bars={@bars} next_boat={@forecast.next_boat}/>
      <TotalsTable boats={@forecast.boats} sizes={@sizes}/>
    </section>
  }
}

view StillToLoad(boats: List<WeekTotal>, pellet: Pellet) {
  live of_this_size = boats.flat_map(boat => boat.sacks).filter(total => total.pellet == pellet)

  <div>
    <dt><PelletSize pellet={pellet}/></dt>
    <dd>{words.sacks(@of_this_size.sum(total => total.sacks - total.loaded))}</dd>
    <dd>"still to load"</dd>
  </div>
}

// `at` is the boat's place in the forecast.
data BoatRow { at: Int }

BoatRow is fields.Fields

view TotalsTable(boats: List<WeekTotal>, sizes: List<Pellet>) {
  live rows = List.filled_by(boats.size, at => BoatRow { at })
  live columns = [tables.drawn("boat", "Boat")]
    + sizes.map(pellet => tables.figure(size_field(pellet), pellets.size_text(pellet)))
    + [
      tables.figure("all", "All sacks"), tables.figure("kg", "Weight"),
      tables.figure("cages", "Cages"),
    ]
  live table = data_table.table(@rows, row => "{row.at}", @columns, tables.one_page)

  <data_table.Table table={@table} label="Sacks by week and size" class="pin-first" cards={false}>
    view cell(row, field) {
      boat = boats.get(row.at) else return
      match field {
        "boat" => <a href="/boats?day={weeks.boat_day(boat.week)}">
          {words.short_boat_day(boat.week)}
        </a>
        "all" => <b>{boat.sacks.sum(total => total.sacks).with_commas()}</b>
        "kg" => "{boat.sacks.sum(total => total.kg).with_commas()} kg"
        "cages" => "{boat.cages.with_commas()}"
        else => "{boat.sacks.first_where(it => size_field(it.pellet) == field)?.sacks.with_commas() else "–"}"
      }
    }
  </data_table.Table>
}

fn size_field(pellet: Pellet) -> Text { "size_{pellet.units}" }
