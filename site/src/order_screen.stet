// The form for a new order, beside what it would come to.
import drafts
import editing { Draft }
import icons { Icon }
import router
import time { Date }
import ../../share/delivery { Delivery }
import ../../share/order { Order, SomeFish }
import ../../share/totals
import ../../share/weeks
import ../../src/feed
import ../../src/orders
import ./deliveries { SackList }
import ./layout { Shell }
import ./order_fields { OrderFields }
import ./sack_chart { SackChart }
import ./words

view OrderScreen() at "/order" in Shell {
  live today = await Server.feed.today()
  var draft = Draft<Order>.blank().preset((edit new) => new.stocked_on.set(@today))

  <title>"Order feed for a cage"</title>
  <header>
    <hgroup>
      <h1>"Order feed for a cage"</h1>
      <p>"One order feeds the cage until harvest."</p>
    </hgroup>
  </header>
  <div class="order">
    <form
      class="card"
      edits={edit @draft}
      key={1}
      on.submit={
        id = await Server.orders.place(form)
        form.reset()
        router.push("/cages/{id}")
      }
    >
      <OrderFields order={edit @draft}/>
      <drafts.Autosave name="order"/>
      <button class="primary">"Place the order"</button>
    </form>
    <div class="preview stack">
      if @draft.stocked_on.value() is some(stocked_on) and @draft.fish.value() is some(fish) {
        <Preview stocked_on={stocked_on} fish={fish} today={@today}/>
      } else {
        <div class="empty">
          <Icon name={icons.chart_column_increasing}/>
          "Enter the stocking date and the fish count to see each week's sacks."
        </div>
      }
    </div>
  </div>
}

view Preview(stocked_on: Date, fish: SomeFish, today: Date) {
  live preview = Server.orders.preview(stocked_on, fish)

  match @preview {
    some(:plan(plan)) => <Outlook plan={plan} stocked_on={stocked_on} today={today}/>
    some(:refused(reason)) => <div class="alert warning">{reason}</div>
    none => <div class="empty" aria-busy="true">"Working it out…"</div>
  }
}

view Outlook(plan: List<Delivery>, stocked_on: Date, today: Date) {
  first = plan.first() else return
  last = plan.last() else return
  sacks = plan.sum(delivery => delivery.sacks())

  <hgroup>
    <h2>"{words.sacks(sacks)} over {plan.size.with_noun("week", "weeks")}"</h2>
    <p>
      "The first boat goes on {words.boat_day(first.week)}, and the last on {words.boat_day(last.week)}."
    </p>
  </hgroup>
  if max(stocked_on, today) < weeks.boat_day(first.week) {
    <div class="alert warning">
      "This week's boat has gone, so you'll need feed of your own until {words.boat_day(first.week)}."
    </div>
  }
  <SackChart bars={sack_chart.bars_of(plan)} next_boat={weeks.next_boat(today)}/>
  <div class="whole-order"><SackList sacks={totals.by_pellet(plan)}/></div>
}
