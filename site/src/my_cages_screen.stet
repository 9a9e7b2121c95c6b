// A farmer's first screen: what the next boat brings them, and a card for each cage.
import icons { Icon }
import locale
import router
import ../../share/totals
import ../../share/weeks { Week }
import ../../src/account
import ../../src/cages { CageView }
import ./cage_parts { Ending, next_delivery, OnHand, ShortageWarnings }
import ./count_dialog { ReportButton }
import ./deliveries { Badge, SackList }
import ./layout { Shell }
import ./pellets { PelletSize }
import ./stocktake_dialog { StocktakeButton }
import ./words

view HomeScreen() at "/" in Shell {
  live is_staff = await Server.account.is_staff()
  live mine = await Server.cages.mine()

  // The depot's day starts with the boat.
  task go_to_boat {
    restart on @is_staff

    if @is_staff { router.replace("/boats") }
  }

  if not @is_staff { <MyCages mine={@mine}/> }
}

// This is for staff who keep cages of their own.
view MyCagesScreen() at "/my-cages" in Shell {
  live mine = await Server.cages.mine()

  <MyCages mine={@mine}/>
}

view MyCages(mine: List<CageView>) {
  live running = by_name(mine.filter(cage => not cage.is_over))
  live finished = mine.filter(cage => cage.is_over).reversed()

  <title>"My cages"</title>
  <header>
    <h1>"My cages"</h1>
    <a class="button primary" href="/order"><Icon name={icons.plus}/>"Order feed for a cage"</a>
  </header>
  if @running.first() is some(first) {
    <NextBoat running={@running} week={weeks.next_boat(first.today)}/>
    <ul class="cages">
      for cage in @running { <CageCard cage={cage}/> }
    </ul>
  } else {
    <div class="empty">
      <Icon name={icons.fish}/>
      "You have no orders running. Order once for a cage, and its sacks will come each Monday until harvest."
    </div>
  }
  if not @finished.is_empty() { <FinishedOrders finished={@finished}/> }
}

fn by_name(take list: List<CageView>) -> List<CageView> {
  var sorted = list
  locale.sort_by(edit sorted, cage => cage.order.name)
  sorted
}

view NextBoat(running: List<CageView>, week: Week) {
  live due = running.flat_map(cage => cage.plan.filter(it => it.week == week))
  live sacks = totals.by_pellet(@due)
  live ending = running.filter(cage => next_delivery(cage) is none)

  <div class="next-boat">
    <Icon name={icons.ship}/>
    <div>
      <p>"Your sacks for {words.boat_day(week)}"</p>
      if not @sacks.is_empty() {
        <SackList sacks={@sacks}/>
      } else if @due.any(delivery => delivery.needs_sacks()) {
        <strong>"They missed the boat"</strong>
      } else if @ending.is_empty() {
        <strong>"No sacks needed"</strong>
      }
      for cage in @ending {
        <p><b>"{cage.order.name}'s order is ending"</b>", so this boat has nothing for it."</p>
      }
    </div>
  </div>
}

view CageCard(cage: CageView) {
  <li class="cage card stack">
    <hgroup>
      <h2><a href="/cages/{cage.id}">{cage.order.name}</a></h2>
      <p>{words.dotted([words.age(cage.order.stocked_on, cage.today), cage.order.beach])}</p>
    </hgroup>
    <Growth cage={cage}/>
    <dl>
      <dt>"Fish"</dt>
      <dd>{cage.fish.with_commas()}</dd>
      <dt>"Feed today"</dt>
      <dd>
        if cage.todays_meal is some(meal) {
          "{words.weight(meal.mg)} of "
          <PelletSize pellet={meal.pellet}/>
        } else {
          "Nothing"
        }
      </dd>
      <dt>"On hand"<small>"this morning"</small></dt>
      <dd><OnHand cage={cage}/></dd>
      if next_delivery(cage) is some(next) {
        <dt>"Boat on {words.short_boat_day(next.week)}"</dt>
        <dd class="next">
          <SackList sacks={totals.by_pellet([next])}/>
          <Badge standing={deliveries.standing(next, cage.today)}/>
        </dd>
      }
    </dl>
    <NotLoadedNotice cage={cage}/>
    <ShortageWarnings cage={cage}/>
    <Ending cage={cage}/>
    <div class="row actions">
      <ReportButton cage={cage}/>
      <StocktakeButton cage={cage}/>
      <a class="end" href="/cages/{cage.id}" aria-label="All weeks of {cage.order.name}">
        "All weeks"
      </a>
    </div>
  </li>
}

// The rest of the card is about the next boat, so this says if this week's sacks didn't go.
view NotLoadedNotice(cage: CageView) {
  current = cage.plan.first_where(it => it.week == weeks.week_of(cage.today)) else return

  match deliveries.standing(current, cage.today) {
    :late => <p class="alert warning">"This week's sacks aren't marked loaded. Ask the depot."</p>
    :missed => <p class="alert danger">"This week's sacks missed the boat."</p>
    else => {}
  }
}

// A mark for each week, in its pellet's color. Those that are still to come are faint.
view Growth(cage: CageView) {
  <div class="growth" aria-hidden="true">
    for delivery in cage.plan {
      portion = delivery.portions.last() else continue
      <span
        class.ahead={delivery.week > weeks.week_of(cage.today)}
        style.background-color={pellets.color(portion.pellet.units)}
      ></span>
    }
  </div>
}

view FinishedOrders(finished: List<CageView>) {
  <section class="finished">
    <h2>"Finished orders"</h2>
    <ul class="list">
      for cage in finished {
        <li>
          <div>
            <a href="/cages/{cage.id}">{cage.order.name}</a>
            <small>"Stocked {locale.date(cage.order.stocked_on)}"</small>
          </div>
          {words.sacks(cage.plan.sum(delivery => delivery.sacks()))}
        </li>
      }
    </ul>
  </section>
}
