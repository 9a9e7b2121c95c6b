// Where a farmer says how much feed is really there.
import widgets/dialog
import widgets/toasts
import ../../share/weeks
import ../../src/cages { CageView }
import ../../src/stocktakes
import ./layout { Field, FormButtons }
import ./pellets
import ./words

pub view StocktakeButton(cage: CageView) {
  // The screen may be from yesterday, so the form reads the cage again. It then keeps to that day.
  var opened: CageView? = none

  <button
    aria-label="Stocktake for {cage.order.name}"
    on.click={@opened = await Server.cages.one(cage.id)}
  >
    "Stocktake"
  </button>
  if @opened is some(opened) {
    <StocktakeDialog cage={opened} on.close={@opened = none}/>
  }
}

view StocktakeDialog(cage: CageView, on.close) {
  <dialog.Dialog aria-label="Feed on hand for {cage.order.name}" on.close={on.close()}>
    // allow(unchecked-edit): the weights start blank, and each stocktake is added to the others.
    <form
      key="{cage.id} {cage.today}"
      on.submit={
        await Server.stocktakes.record(cage.id, cage.today, form)
        toasts.show("The stocktake is saved.", kind: :success)
        on.close()
      }
    >
      <hgroup>
        <h2>"Stocktake for {cage.order.name}"</h2>
        <p>"Enter what you found this morning. A blank leaves that size as it is."</p>
      </hgroup>
      <ul class="instructions">
        <li>"Count before today's feeding. If you've already fed, add that back."</li>
        for line in counting_instructions(cage) { <li>{line}</li> }
      </ul>
      <div class="sizes">
        for stock in cage.on_hand key stock.pellet {
          row = stock.pellet.units
          <input type="hidden" name="entries[{row}].pellet" value="{stock.pellet}"/>
          <Field
            label="{pellets.size_text(stock.pellet)}, in kg"
            hint="Expected {words.stock(stock.mg)}"
            name="entries[{row}].kg"
            inputmode="decimal"
            autocomplete="off"
          />
        }
      </div>
      <FormButtons accept="Save the stocktake" on.cancel={on.close()}/>
    </form>
  </dialog.Dialog>
}

// Tells the farmer which boats' sacks to count, and which to leave out.
fn counting_instructions(cage: CageView) -> List<Text> {
  (next, first) = (weeks.next_boat(cage.today), cage.plan[0].week)
  var lines = List<Text>()
  if first < next and weeks.boat_day(next) != cage.today {
    lines.push("Include whatever the boat of {words.boat_day(next - 1)} brought.")
  }

  lines.push(
    if first <= next and weeks.boat_day(next) == cage.today {
      "Leave out today's boat, even if it has already come."
    } else {
      "Leave out any sacks for the boat of {words.boat_day(max(first, next))}."
    }
  )

  lines
}
