// The form for a new order, beside what it would come to.
import drafts
import editing { Draft }
import icons { Icon }
import router
import text_search
import time { Date }
import widgets/combobox
import ../../share/delivery { Delivery }
import ../../share/order { Beach, Order, SomeFish }
import ../../share/totals
import ../../share/weeks
import ../../src/feed
import ../../src/orders
import ./deliveries { SackList }
import ./layout { Field, Shell }
import ./sack_chart { SackChart }
import ./words

view OrderScreen() at "/order" in Shell {
  live today = await Server.feed.today()
  var draft = Draft<Order>.blank().preset((edit new) => new.stocked_on.set(@today))

  <title>"Order feed for a cage"</title>
  <header>
    <hgroup>
      <h1>"Order feed for a cage"</h1>
      <p>"One order feeds the cage until harvest."</p>
    </hgroup>
  </header>
  <div class="order">
    <form
      class="card"
      edits={edit @draft}
      key={1}
      on.submit={
        id = await Server.orders.place(form)
        form.reset()
        router.push("/cages/{id}")
      }
    >
      <OrderFields order={edit @draft}/>
      <drafts.Autosave name="order"/>
      <button class="primary">"Place the order"</button>
    </form>
    <div class="preview stack">
      if @draft.stocked_on.value() is some(stocked_on) and @draft.fish.value() is some(fish) {
        <Preview stocked_on={stocked_on} fish={fish} today={@today}/>
      } else {
        <div class="empty">
          <Icon name={icons.chart_column_increasing}/>
          "Enter the stocking date and the fish count to see each week's sacks."
        </div>
      }
    </div>
  </div>
}

pub view OrderFields(edit order: Draft<Order>, has_begun: Bool = false, saved_beach: Str = "") {
  <Field label="Cage name" value={edit @order.name} required autocomplete="off"/>
  <BeachField beach={edit @order.beach} saved={saved_beach}/>
  <Field
    label="Stocking date"
    type="date"
    value={edit @order.stocked_on}
    required
    disabled={has_begun}
  />
  <Field
    label="Fish in the cage"
    hint={if has_begun { "" } else { "If it's already stocked, enter how many there are now." }}
    inputmode="numeric"
    value={edit @order.fish}
    disabled={has_begun}
    required
  />
}

// A plain `Combobox` can't be tied to the draft.
view BeachField(edit beach: Draft<Beach>, saved: Str) {
  live suggested = Server.orders.suggested_beaches()

  // Only a new beach narrows the suggestions, or the saved one would hide all the others.
  live sought: Text = if @beach.text() == saved { "" } else { @beach.text() }
  live matches = (@suggested else []).filter(it => {
    @sought.words().list().all(word => text_search.contains(it, word))
  })

  live list = combobox.choices(@matches, on.pick: editing.enter(edit @beach, value))

  <Field
    label="Beach"
    hint="Where the boat lands your sacks. It's optional."
    value={edit @beach}
    role="combobox"
    autocomplete="off"
    aria-autocomplete="list"
    aria-expanded={@list.is_showing}
    aria-controls={@list.id}
    aria-activedescendant={@list.active_id}
    on.input={@list.start_over()}
    on.click={@list.open()}
    on.keydown={_ = @list.press(event)}
    on.blur={@list.close()}
  />
  <combobox.Listbox list={@list}>
    view row(it) { {it} }
  </combobox.Listbox>
}

view Preview(stocked_on: Date, fish: SomeFish, today: Date) {
  live preview = Server.orders.preview(stocked_on, fish)

  match @preview {
    some(:plan(plan)) => <Outlook plan={plan} stocked_on={stocked_on} today={today}/>
    some(:refused(reason)) => <div class="alert warning">{reason}</div>
    none => <div class="empty" aria-busy="true">"Working it out…"</div>
  }
}

view Outlook(plan: List<Delivery>, stocked_on: Date, today: Date) {
  first = plan.first() else return
  last = plan.last() else return
  sacks = plan.sum(delivery => delivery.sacks())

  <hgroup>
    <h2>"{words.sacks(sacks)} over {plan.size.with_noun("week", "weeks")}"</h2>
    <p>
      "The first boat goes on {words.boat_day(first.week)}, and the last on {words.boat_day(last.week)}."
    </p>
  </hgroup>
  if max(stocked_on, today) < weeks.boat_day(first.week) {
    <div class="alert warning">
      "This week's boat has gone, so you'll need feed of your own until {words.boat_day(first.week)}."
    </div>
  }
  <SackChart bars={sack_chart.bars_of(plan)} next_boat={weeks.next_boat(today)}/>
  <div class="whole-order"><SackList sacks={totals.by_pellet(plan)}/></div>
}
