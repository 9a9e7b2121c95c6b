// The fields of an order, for placing one and for changing it.
import editing { Draft }
import text_search
import widgets/combobox
import ../../share/order { Beach, Order }
import ../../src/orders
import ./layout { Field }

pub view OrderFields(edit order: Draft<Order>, has_begun: Bool = false, saved_beach: Str = "") {
  <Field label="Cage name" value={edit @order.name} required autocomplete="off"/>
  <BeachField beach={edit @order.beach} saved={saved_beach}/>
  <Field
    label="Stocking date"
    type="date"
    value={edit @order.stocked_on}
    required
    disabled={has_begun}
  />
  <Field
    label="Fish in the cage"
    hint={if has_begun { "" } else { "If it's already stocked, enter how many there are now." }}
    inputmode="numeric"
    value={edit @order.fish}
    disabled={has_begun}
    required
  />
}

// A plain `Combobox` can't be tied to the draft.
view BeachField(edit beach: Draft<Beach>, saved: Str) {
  live suggested = Server.orders.suggested_beaches()

  // Only a new beach narrows the suggestions, or the saved one would hide all the others.
  live sought: Text = if @beach.text() == saved { "" } else { @beach.text() }
  live matches = (@suggested else []).filter(it => {
    @sought.words().list().all(word => text_search.contains(it, word))
  })

  live list = combobox.choices(@matches, on.pick: editing.enter(edit @beach, value))

  <Field
    label="Beach"
    hint="Where the boat lands your sacks. It's optional."
    value={edit @beach}
    role="combobox"
    autocomplete="off"
    aria-autocomplete="list"
    aria-expanded={@list.is_showing}
    aria-controls={@list.id}
    aria-activedescendant={@list.active_id}
    on.input={@list.start_over()}
    on.click={@list.open()}
    on.keydown={_ = @list.press(event)}
    on.blur={@list.close()}
  />
  <combobox.Listbox list={@list}>
    view row(it) { {it} }
  </combobox.Listbox>
}
