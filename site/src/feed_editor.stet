// The form in which staff change the feed table.
import editing { Draft }
import icons { Icon }
import router
import widgets/toasts
import ../../share/feed_table { Stage }
import ../../src/feed
import ./layout { Field, FormButtons, Shell }

view FeedEditor() at "/feed/edit" in Shell {
  live saved = await Server.feed.to_edit()
  var draft = Draft.of(@saved)

  <title>"Change the feed table"</title>
  <header>
    <hgroup>
      <h1>"Change the feed table"</h1>
      <p>
        "Every cage will follow the new table from today. Boats that are marked or have gone keep their sacks and pellet sizes."
      </p>
    </hgroup>
  </header>
  <form
    class="card editor"
    edits={edit @draft}
    key={1}
    on.submit={
      await Server.feed.save(form)
      toasts.show("The feed table is saved.", kind: :success)
      router.push("/feed")
    }
  >
    <div class="stages">
      <div class="stage titles" aria-hidden="true">
        <span>"Up to week"</span>
        <span>"Pellet, mm"</span>
        <span>"Grams per fish, per day"</span>
      </div>
      for i, stage in @draft.stages {
        <StageFields
          stage={edit @draft.stages[i]}
          row={i + 1}
          on.remove={_ = @draft.stages.remove(i)}
        />
      }
    </div>
    <div class="row">
      <button type="button" on.click={@draft.stages.add().id.set(Random.below(1 << 50))}>
        <Icon name={icons.plus}/>
        "Add a row"
      </button>
      <small class="muted">"Rows are put in order of age when you save."</small>
    </div>
    <Field label="Kilograms in a sack" inputmode="numeric" value={edit @draft.sack_kg} required/>
    <FormButtons accept="Save the table" on.cancel={router.push("/feed")}/>
  </form>
}

view StageFields(edit stage: Draft<Stage>, row: Int, on.remove) {
  <div class="stage">
    <div>
      <input
        aria-label="Row {row}: up to week"
        inputmode="numeric"
        value={edit @stage.until_week}
        required
      />
    </div>
    <div>
      <input
        aria-label="Row {row}: pellet, mm"
        inputmode="decimal"
        value={edit @stage.pellet}
        required
      />
    </div>
    <div>
      <input aria-label="Row {row}: grams" inputmode="decimal" value={edit @stage.grams} required/>
    </div>
    <button type="button" class="ghost icon" aria-label="Remove row {row}" on.click={on.remove()}>
      <Icon name={icons.x}/>
    </button>
  </div>
}
