// One cage: its fish, its next sacks, and every week of its order.
import locale
import ../../share/stocktake { Stocktake }
import ../../share/totals
import ../../share/weeks
import ../../src/cages { CageView }
import ../../src/stocktakes
import ./cage_parts { Ending, last_week, next_delivery, OnHand, ShortageWarnings }
import ./count_dialog { ReportButton }
import ./deliveries { Badge }
import ./layout { Shell }
import ./pellets { PelletSize }
import ./plan_table { CarryOverNote, PlanTable }
import ./sack_chart { SackChart }
import ./stocktake_dialog { StocktakeButton }
import ./words

view CageScreen(id: Text) at "/cages/{id}" in Shell {
  live cage = await Server.cages.one(id)
  live stocktakes = await Server.stocktakes.of_cage(id)

  <title>{@cage.order.name}</title>
  <header>
    <hgroup>
      <h1>{@cage.order.name}</h1>
      <p>{subtitle(@cage)}</p>
    </hgroup>
    if @cage.may_change and not @cage.is_over {
      <div class="row">
        <a class="button" href="/cages/{id}/change">"Change the order"</a>
        <StocktakeButton cage={@cage}/>
        <ReportButton cage={@cage} class="primary"/>
      </div>
    }
  </header>
  if @cage.is_on_hold {
    <p class="alert warning">
      "This farmer's account is disabled, so no more of these sacks will be loaded."
    </p>
  }
  <ShortageWarnings cage={@cage}/>
  <Ending cage={@cage}/>
  <Figures cage={@cage}/>
  if not @cage.is_over {
    <section>
      <hgroup>
        <h2>"On hand"</h2>
        <p>"What should be there this morning, before today's feeding. {on_hand_caption(@cage)}"</p>
      </hgroup>
      <OnHand cage={@cage}/>
    </section>
  }
  <section>
    <h2>"Sacks on each boat"</h2>
    <SackChart bars={sack_chart.bars_of(@cage.plan)} next_boat={weeks.next_boat(@cage.today)}/>
  </section>
  <section>
    <hgroup>
      <h2>"Week by week"</h2>
      <p>
        "Each week gets the fewest whole sacks that cover its ration, after what should remain in opened sacks of the same pellet."
      </p>
    </hgroup>
    <CarryOverNote plan={@cage.plan} stocktakes={@stocktakes}/>
    <PlanTable plan={@cage.plan} today={@cage.today}/>
  </section>
  if not @stocktakes.is_empty() { <Stocktakes stocktakes={@stocktakes}/> }
  if not @cage.reports.is_empty() { <Reports cage={@cage}/> }
}

fn subtitle(cage: CageView) -> Text {
  farmer = if cage.may_change { "" } else { cage.farmer }
  words.dotted([farmer, cage.order.beach, "Stocking date {locale.date(cage.order.stocked_on)}"])
}

// Says which boats' sacks the figures include.
fn on_hand_caption(cage: CageView) -> Text {
  this_week = weeks.week_of(cage.today)
  current =
    cage.plan.first_where(it => it.week == this_week) else return "The first boat is still to come."
  if weeks.boat_day(this_week) == cage.today { return "It leaves out today's boat." }
  match deliveries.standing(current, cage.today) {
    :late =>
      "It includes this week's sacks, as planned or as a stocktake found them, and not next week's."
    :loaded => "It includes this week's sacks, and not next week's."
    else => "It leaves out next week's sacks."
  }
}

view Figures(cage: CageView) {
  live whole_order = totals.by_pellet(cage.plan)

  <dl class="stats">
    <div>
      if next_delivery(cage) is some(next) {
        <dt>"Next boat, {words.short_boat_day(next.week)}"</dt>
        <dd>{words.sacks(next.sacks())}</dd>
        <dd class="row">
          for total in totals.by_pellet([next]) { <PelletSize pellet={total.pellet}/> }
          <Badge standing={deliveries.standing(next, cage.today)}/>
        </dd>
      } else {
        <dt>"Next boat"</dt>
        <dd>"None"</dd>
        <dd>"The last boat has gone"</dd>
      }
    </div>
    <div>
      <dt>"Fish"</dt>
      <dd>{cage.fish.with_commas()}</dd>
      <dd>"{cage.fish * 100 / cage.order.fish}% of {cage.order.fish.with_commas()}"</dd>
    </div>
    <div>
      <dt>"Age"</dt>
      <dd>{words.age(cage.order.stocked_on, cage.today)}</dd>
      <dd>"Last boat {locale.date(weeks.boat_day(last_week(cage)))}"</dd>
    </div>
    <div>
      <dt>"Whole order"</dt>
      <dd>{words.sacks(@whole_order.sum(total => total.sacks))}</dd>
      <dd>"{@whole_order.sum(total => total.loaded).with_commas()} loaded so far"</dd>
    </div>
  </dl>
}

view Stocktakes(stocktakes: List<Stocktake>) {
  <section class="stocktakes">
    <h2>"Stocktakes"</h2>
    <ul class="list">
      for i, stocktake in stocktakes.reversed() key i {
        <li>
          <div>
            for it in stocktake.findings {
              <div>
                <PelletSize pellet={it.pellet}/>
                ": {words.stock(it.expected_mg)} expected, {words.stock(it.found_mg)} found"
              </div>
            }
            <small>{locale.date(stocktake.on)}</small>
          </div>
        </li>
      }
    </ul>
  </section>
}

view Reports(cage: CageView) {
  <section class="reports">
    <h2>"Losses and recounts"</h2>
    <ul class="list">
      for i, report in cage.reports.reversed() key i {
        <li>
          <div>
            match report.kind {
              :loss => "Lost {(report.was - report.fish).with_commas()}"
              :recount => "Recounted, from {report.was.with_commas()}"
            }
            <small>{locale.date(report.on)}</small>
          </div>
          "{report.fish.with_commas()} fish"
        </li>
      }
    </ul>
  </section>
}
