// One Monday's boat: its totals by pellet size, and the list to load it from.
import icons { Icon }
import time { Date }
import ../../share/totals { Total }
import ../../share/weeks
import ../../src/boats { Boat }
import ./beach_table { BeachTable }
import ./layout { Shell }
import ./loading_list { LoadingList }
import ./pellets { PelletSize }
import ./words

view BoatScreen(day: Date? = none) at "/boats" in Shell {
  live boat = await Server.boats.boat(day)
  live sacks = totals.by_pellet(@boat.lines.map(line => line.delivery))

  <title>{title(@boat)}</title>
  <header>
    <hgroup>
      <h1>{title(@boat)}</h1>
      <p>{subtitle(@boat)}</p>
    </hgroup>
    <WeekButtons boat={@boat}/>
  </header>
  if @boat.late_before > 0 {
    <div class="alert warning">
      <p>
        "The boat before this one still has {@boat.late_before.with_noun("cage", "cages")} to mark as loaded or missed. "
        <a href="/boats?day={weeks.boat_day(@boat.week - 1)}">"Open that boat"</a>
      </p>
    </div>
  }
  if not @sacks.is_empty() {
    <Totals sacks={@sacks}/>
    <section class="stack"><h2>"Sacks by beach"</h2><BeachTable beaches={@boat.by_beach}/></section>
  }
  <section class="stack"><h2>"Loading list"</h2><LoadingList boat={@boat}/></section>
  if @boat.with_enough > 0 {
    <p class="muted">
      "Not listed: {@boat.with_enough.with_noun("cage", "cages")} with enough left over."
    </p>
  }
}

fn title(boat: Boat) -> Text {
  year = weeks.boat_day(boat.week).year
  "Boat of {words.boat_day(boat.week)}{if year == boat.today.year { "" } else { " {year}" }}"
}

fn subtitle(boat: Boat) -> Text {
  ahead = boat.week - weeks.next_boat(boat.today)
  loaded = boat.lines.count(line => line.delivery.status is :loaded(_))
  progress = "{loaded} of {boat.lines.size.with_noun("cage", "cages")} loaded"
  if ahead > 0 {
    return "A later boat · Its sacks will change as farmers report losses"
  }

  if ahead < 0 { return "Gone · {progress}" }
  if weeks.boat_day(boat.week) == boat.today {
    "Goes today · {progress}"
  } else {
    "The next boat · {progress}"
  }
}

view WeekButtons(boat: Boat) {
  <div class="row screen-only">
    <a
      class="button icon"
      aria-label="Earlier boat"
      href="/boats?day={weeks.boat_day(boat.week - 1)}"
    >
      <Icon name={icons.chevron_left}/>
    </a>
    <a class="button" href="/boats">"Next to go"</a>
    <a
      class="button icon"
      aria-label="Later boat"
      href="/boats?day={weeks.boat_day(boat.week + 1)}"
    >
      <Icon name={icons.chevron_right}/>
    </a>
    <button class="ghost wide-only" on.click={Window.print()}>
      <Icon name={icons.printer}/>"Print"
    </button>
  </div>
}

view Totals(sacks: List<Total>) {
  <dl class="stats compact">
    <div>
      <dt>"{sacks.sum(it => it.kg).with_commas()} kg in all"</dt>
      <Progress
        sacks={sacks.sum(it => it.sacks)}
        loaded={sacks.sum(it => it.loaded)}
        color="var(--primary)"
      />
    </div>
    for total in sacks {
      <div>
        <dt><PelletSize pellet={total.pellet}/></dt>
        <Progress
          sacks={total.sacks}
          loaded={total.loaded}
          color={pellets.color(total.pellet.units)}
        />
      </div>
    }
  </dl>
}

view Progress(sacks: Int, loaded: Int, color: Literal) {
  <dd>{words.sacks(sacks)}</dd>
  <dd>
    <div class="meter">
      <div style.width="{loaded * 100 / max(sacks, 1)}%" style.background-color={color}></div>
    </div>
    if loaded == sacks { "All loaded" } else { "{(sacks - loaded).with_commas()} to load" }
  </dd>
}
