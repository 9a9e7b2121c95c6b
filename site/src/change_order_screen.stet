// Where a farmer corrects an order, chooses its last boat, or cancels it.
import calls
import drafts
import editing { Draft }
import form_state
import locale
import router
import widgets/dialog
import widgets/toasts
import ../../share/weeks
import ../../src/orders { Changeable }
import ./layout { FormButtons, Shell }
import ./order_fields { OrderFields }

view ChangeOrderScreen(id: Text) at "/cages/{id}/change" in Shell {
  live saved = await Server.orders.to_change(id)

  <title>"Change the order for {@saved.order.name}"</title>
  <h1>"Change the order for {@saved.order.name}"</h1>
  if @saved.awaits_mark {
    <p class="alert warning">
      "This week's boat has gone, and stays on your order until the depot marks it."
    </p>
  }
  <div class="columns">
    <DetailsForm saved={@saved}/>
    <div class="stack">
      <LastBoatForm saved={@saved}/>
      if not @saved.has_begun { <Canceling saved={@saved}/> }
    </div>
  </div>
}

fn show_cage(id: Str) { router.push("/cages/{id}") }

// Canceling leaves the page, so it drops what's been entered in both parts.
fn drop_changes(id: Str) {
  for draft in drafts.all.filter(it => it.path == "/cages/{id}/change") { drafts.discard(draft) }
}

view DetailsForm(saved: Changeable) {
  var draft = Draft.of(saved.order)
  var was_saved = false

  <form
    id="details"
    class="card"
    edits={edit @draft}
    key={saved.id}
    on.submit={
      await Server.orders.correct(saved.id, form)
      @was_saved = true
      if not form_state.is_dirty("last-boat") { show_cage(saved.id) }
    }
  >
    <hgroup>
      <h2>"Details"</h2>
      <p>
        if saved.has_begun {
          "Sacks have been loaded, so the date and the first count are fixed. To change today's count, report losses."
        } else {
          "A new date or count starts the order afresh, without the losses and stocktakes that you've entered. A new date also resets the last boat."
        }
      </p>
    </hgroup>
    <OrderFields order={edit @draft} has_begun={saved.has_begun} saved_beach={saved.order.beach}/>
    <drafts.Autosave name="details"/>
    if form_state.is_dirty("details") {
      <p class="unsaved warning">"These details aren't saved yet."</p>
    } else if @was_saved and form_state.is_dirty("last-boat") {
      <p class="alert warning" role="status">
        "The details are saved, but the last boat isn't yet."
      </p>
    }
    <FormButtons
      accept="Save the details"
      on.cancel={
        drop_changes(saved.id)
        show_cage(saved.id)
      }
    />
  </form>
}

view LastBoatForm(saved: Changeable) {
  var draft = Draft.of(saved.last_week)
  var was_saved = false

  <form
    id="last-boat"
    class="card"
    edits={edit @draft}
    key={saved.id}
    on.submit={
      await Server.orders.set_last_boat(saved.id, form)
      @was_saved = true
      if not form_state.is_dirty("details") { show_cage(saved.id) }
    }
  >
    <hgroup>
      <h2>"Harvest"</h2>
      <p>"Harvesting earlier or later? No sacks are sent after the last boat."</p>
    </hgroup>
    <label>
      "Last boat"
      <select value={edit @draft}>
        for week in saved.earliest_end..=saved.latest_end {
          <option value={week}>{locale.date(weeks.boat_day(week), :long)}</option>
        }
      </select>
    </label>
    <drafts.Autosave name="last boat"/>
    if form_state.is_dirty("last-boat") {
      <p class="unsaved warning">"This last boat isn't saved yet."</p>
    } else if @was_saved and form_state.is_dirty("details") {
      <p class="alert warning" role="status">
        "The last boat is saved, but the details aren't yet."
      </p>
    }
    <FormButtons
      accept="Save the last boat"
      on.cancel={
        drop_changes(saved.id)
        show_cage(saved.id)
      }
    />
  </form>
}

view Canceling(saved: Changeable) {
  live decision = calls.deciding_on(saved.order)

  <div class="card stack">
    <hgroup>
      <h2>"Don't need it after all?"</h2>
      <p>
        if saved.awaits_mark {
          "You can cancel if the depot marks this week's boat as missed."
        } else {
          "Nothing has been loaded yet, so you can still cancel."
        }
      </p>
    </hgroup>
    <div>
      <button
        class="danger"
        on.click={
          question: Text = "Cancel the order for {saved.order.name}?"
          if await dialog.confirm(
            question,
            accept: "Yes, cancel it",
            decline: "Keep it",
            is_destructive: true,
          ) {
            await Server.orders.cancel(saved.id, @decision.seen)
            drop_changes(saved.id)
            toasts.show("The order is canceled.")
            router.replace("/")
          }
        }
      >
        "Cancel the order"
      </button>
    </div>
  </div>
}
