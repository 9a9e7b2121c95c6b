// Where a farmer corrects an order, chooses its last boat, or cancels it.
import calls
import drafts
import editing { Draft }
import form_state
import locale
import router
import widgets/dialog
import widgets/toasts
import ../../share/weeks
import ../../src/orders { Changeable }
import ./layout { FormButtons, Shell }
import ./order_fields { OrderFields }

view ChangeOrderScreen(id: Text) at "/cages/{id}/change" in Shell {
  live saved = await Server.orders.to_change(id)

  <title>"Change the order for {@saved.order.name}"</title>
  <h1>"Change the order for {@saved.order.name}"</h1>
  if @saved.awaits_mark {
    <p class="alert warning">
      "This week's boat has gone, and stays on your order until the depot marks it."
    </p>
  }
  <div class="columns">
    <DetailsForm saved={@saved}/>
    <div class="stack">
      <LastBoatForm saved={@saved}/>
      if not @saved.has_begun { <Canceling saved={@saved}/> }
    </div>
  </div>
}

// The screen has two forms, which are saved apart.
table Part  | form_id: Literal | accept: Str {
  details   | "details"        | "Save the details"
  last_boat | "last-boat"      | "Save the last boat"
}

table Part.unsaved(self) -> Str {
  :details   => "These details aren't saved yet."
  :last_boat => "This last boat isn't saved yet."
}

table Part.saved_alone(self) -> Str {
  :details   => "The details are saved, but the last boat isn't yet."
  :last_boat => "The last boat is saved, but the details aren't yet."
}

fn Part.other(self) -> Part {
  if self is :details { :last_boat } else { :details }
}

fn Part.is_unsaved(self) -> Bool { form_state.is_dirty(@form_id) }

// Saving one part stays on the page if the other has a change.
fn leave_if_all_saved(just_saved: Part, id: Str) {
  if not just_saved.other().is_unsaved() { show_cage(id) }
}

fn show_cage(id: Str) { router.push("/cages/{id}") }

// Canceling leaves the page, so it drops what's been entered in both parts.
fn drop_changes(id: Str) {
  for draft in drafts.all.filter(it => it.path == "/cages/{id}/change") { drafts.discard(draft) }
}

view DetailsForm(saved: Changeable) {
  var draft = Draft.of(saved.order)
  var was_saved = false

  <form
    id={Part.details.form_id}
    class="card"
    edits={edit @draft}
    key={saved.id}
    on.submit={
      await Server.orders.correct(saved.id, form)
      @was_saved = true
      leave_if_all_saved(:details, saved.id)
    }
  >
    <hgroup>
      <h2>"Details"</h2>
      <p>
        if saved.has_begun {
          "Sacks have been loaded, so the date and the first count are fixed. To change today's count, report losses."
        } else {
          "A new date or count starts the order afresh, without the losses and stocktakes that you've entered. A new date also resets the last boat."
        }
      </p>
    </hgroup>
    <OrderFields order={edit @draft} has_begun={saved.has_begun} saved_beach={saved.order.beach}/>
    <drafts.Autosave name="details"/>
    <PartEnd part={:details} cage_id={saved.id} was_saved={@was_saved}/>
  </form>
}

view LastBoatForm(saved: Changeable) {
  var draft = Draft.of(saved.last_week)
  var was_saved = false

  <form
    id={Part.last_boat.form_id}
    class="card"
    edits={edit @draft}
    key={saved.id}
    on.submit={
      await Server.orders.set_last_boat(saved.id, form)
      @was_saved = true
      leave_if_all_saved(:last_boat, saved.id)
    }
  >
    <hgroup>
      <h2>"Harvest"</h2>
      <p>"Harvesting earlier or later? No sacks are sent after the last boat."</p>
    </hgroup>
    <label>
      "Last boat"
      <select value={edit @draft}>
        for week in saved.earliest_end..=saved.latest_end {
          <option value={week}>{locale.date(weeks.boat_day(week), :long)}</option>
        }
      </select>
    </label>
    <drafts.Autosave name="last boat"/>
    <PartEnd part={:last_boat} cage_id={saved.id} was_saved={@was_saved}/>
  </form>
}

// How each form ends: what's still to be saved, and its buttons.
view PartEnd(part: Part, cage_id: Str, was_saved: Bool) {
  if part.is_unsaved() {
    <p class="unsaved warning">{part.unsaved()}</p>
  } else if was_saved and part.other().is_unsaved() {
    <p class="alert warning" role="status">{part.saved_alone()}</p>
  }
  <FormButtons
    accept={part.accept}
    on.cancel={
      drop_changes(cage_id)
      show_cage(cage_id)
    }
  />
}

view Canceling(saved: Changeable) {
  live decision = calls.deciding_on(saved.order)

  <div class="card stack">
    <hgroup>
      <h2>"Don't need it after all?"</h2>
      <p>
        if saved.awaits_mark {
          "You can cancel if the depot marks this week's boat as missed."
        } else {
          "Nothing has been loaded yet, so you can still cancel."
        }
      </p>
    </hgroup>
    <div>
      <button
        class="danger"
        on.click={
          question: Text = "Cancel the order for {saved.order.name}?"
          if await dialog.confirm(
            question,
            accept: "Yes, cancel it",
            decline: "Keep it",
            is_destructive: true,
          ) {
            await Server.orders.cancel(saved.id, @decision.seen)
            drop_changes(saved.id)
            toasts.show("The order is canceled.")
            router.replace("/")
          }
        }
      >
        "Cancel the order"
      </button>
    </div>
  </div>
}
