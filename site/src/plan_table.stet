// Every week of a cage's order, with the sum that led to its sacks.
import fields
import locale
import time { Date }
import extra/data_table
import ../../share/delivery { Delivery, Portion }
import ../../share/stocktake { Stocktake }
import ./deliveries { Badge }
import ./pellets { PelletSize }
import ./tables
import ./words

// `at` is the week's place in the plan.
data WeekRow { at: Int }

WeekRow is fields.Fields

pub view PlanTable(plan: List<Delivery>, today: Date) {
  live rows = List.filled_by(plan.size, at => WeekRow { at })

  live columns = [
    tables.drawn("boat", "Boat"),
    tables.figure("sacks", "Sacks"),
    tables.drawn("pellet", "Pellet"),
    tables.drawn("status", "Status"),
    tables.figure("fish", "Fish"),
    tables.figure("ration", "Ration"),
    tables.figure("carried", "Carried over"),
    tables.figure("left", "Left on Sunday"),
  ]
  live table = data_table.table(@rows, row => "{row.at}", @columns, tables.one_page)

  <data_table.Table table={@table} label="Week by week" class="in-pane">
    view cell(row, field) {
      delivery = plan.get(row.at) else return
      match field {
        "boat" => "{words.short_boat_day(delivery.week)}"
        "fish" => "{delivery.fish.with_commas()}"
        "status" => <Badge standing={deliveries.standing(delivery, today)}/>
        else => for portion in delivery.portions {
          <PortionLine
            portion={portion}
            field={field}
            is_one_of_several={delivery.portions.size > 1}
          />
        }
      }
    }
  </data_table.Table>
}

// A week in which the fish change size has two of these in each cell. On a card they don't line up
// with their sizes, so each names its own.
view PortionLine(portion: Portion, field: Str, is_one_of_several: Bool) {
  <div>
    match field {
      "pellet" => <PelletSize pellet={portion.pellet}/>
      "ration" => "{words.weight(portion.ration_mg)}"
      "carried" => "{words.leftover(portion.carried_mg)}"
      "sacks" => <b>{portion.sacks.with_commas()}</b>
      else => "{words.leftover(portion.left_mg())}"
    }
    if is_one_of_several and field != "pellet" {
      <span class="size-on-card">" of "<PelletSize pellet={portion.pellet}/></span>
    }
  </div>
}

// Says why a week doesn't carry over what the one before it shows as left.
pub view CarryOverNote(plan: List<Delivery>, stocktakes: List<Stocktake>) {
  live lines = differences(plan, stocktakes)

  if @lines.is_empty() { return }
  <div class="card stack carry-over">
    if @lines.any(line => not line.is_from_stocktake) {
      <p>
        "A new count or feed table came after a week was marked or its boat had gone. Such a week keeps its figures, but what's carried over from it follows “Feed today”, so it differs from “Left on Sunday”."
      </p>
    }
    if @lines.any(line => line.is_from_stocktake) {
      <p>
        "A stocktake replaced what was on hand. What's carried over after it follows what was found, so it differs from “Left on Sunday”."
      </p>
    }

    // A farmer who reports losses every week has a line for each.
    <details open={@lines.size <= 3}>
      <summary>"Where they differ"</summary>
      <ul>
        for line in @lines key line.text { <li>{line.text}</li> }
      </ul>
    </details>
  </div>
}

data Difference { text: Text, is_from_stocktake: Bool }

// A size can skip some weeks, so each is compared with the latest week that had it.
fn differences(plan: [Delivery], stocktakes: [Stocktake]) -> List<Difference> {
  var lines = List<Difference>(), latest = Map<Int, (Size, Text)>()
  for at, delivery in plan {
    for portion in delivery.portions {
      carried = words.leftover(portion.carried_mg)
      if latest.get(portion.pellet.units) is some((earlier_at, left)) and left != carried {
        earlier = plan[earlier_at]
        amount = "{carried} of {pellets.size_text(portion.pellet)}"
        counted_on = stocktake.reason_to_differ(stocktakes, portion.pellet, earlier, delivery)
        reason = counted_on.map(day => ", because of the stocktake on {locale.date(day)}") else ""
        lines.push(Difference {
          text: "{words.week(delivery.week)} carries over {amount}, where {words.week(earlier.week)} shows {left} left{reason}.",
          is_from_stocktake: counted_on is not none,
        })
      }

      latest[portion.pellet.units] = (at, words.leftover(portion.left_mg()))
    }
  }

  lines
}
