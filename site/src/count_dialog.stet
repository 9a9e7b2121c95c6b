// Where a farmer reports losses, or enters a fresh count.
import calls
import widgets/dialog
import widgets/tabs
import widgets/toasts
import ../../src/cages { CageView }
import ../../src/counts
import ./layout { Field, FormButtons }

table Way | label: Str {
  loss    | "Losses"
  recount | "Recount"
}

pub view ReportButton(cage: CageView, ...button) {
  var is_open = false

  <button aria-label="Report losses in {cage.order.name}" on.click={@is_open = true} ...>
    "Report losses"
  </button>
  if @is_open { <CountDialog cage={cage} on.close={@is_open = false}/> }
}

view CountDialog(cage: CageView, on.close) {
  var way = Way.loss

  live decision = calls.deciding_on(cage.fish)

  fn finish() {
    toasts.show(
      "Saved. The boats that are still to be loaded now follow the new count.",
      kind: :success,
    )
    on.close()
  }

  <dialog.Dialog aria-label="Fish in {cage.order.name}" on.close={on.close()}>
    <div class="stack">
      <hgroup>
        <h2>"{cage.order.name} has {cage.fish.with_commas()} fish"</h2>
        <p>"A new count doesn't change a boat that's loaded or has gone."</p>
      </hgroup>
      <tabs.Tabs
        id="way"
        aria-label="What to report"
        items={Way.all}
        selected={@way}
        on.select={@way = value}
      >
        view label(choice) { {choice.label} }
      </tabs.Tabs>
      <tabs.Panel id="way">
        if @way is :loss {
          <form
            key={cage.id}
            on.submit={
              await Server.counts.report_loss(cage.id, form)
              finish()
            }
          >
            <Field
              label="Fish lost since your last report"
              name="lost"
              inputmode="numeric"
              required
              autofocus
            />
            <FormButtons accept="Take them off" on.cancel={on.close()}/>
          </form>
        } else {
          <form
            key={cage.id}
            on.submit={
              await Server.counts.recount(cage.id, @decision.seen, form)
              finish()
            }
          >
            <Field
              label="Fish in the cage now"
              hint="Use this after counting the cage, or to put a mistake right."
              name="fish"
              inputmode="numeric"
              required
            />
            <FormButtons accept="Save the count" on.cancel={on.close()}/>
          </form>
        }
      </tabs.Panel>
    </div>
  </dialog.Dialog>
}
