// Every week of a cage's order, with the sum that led to its sacks.
import fields
import time { Date }
import extra/data_table
import ../../share/delivery { Delivery, Portion }
import ./deliveries { Badge }
import ./pellets { PelletSize }
import ./tables
import ./words

// `at` is the week's place in the plan.
data WeekRow { at: Int }

WeekRow is fields.Fields

pub view PlanTable(plan: List<Delivery>, today: Date) {
  live rows = List.filled_by(plan.size, at => WeekRow { at })

  // A phone has room for the first four, and scrolls sideways to the rest.
  live columns = [
    tables.drawn("boat", "Boat"),
    tables.figure("sacks", "Sacks"),
    tables.drawn("pellet", "Pellet"),
    tables.drawn("status", "Status"),
    tables.figure("fish", "Fish"),
    tables.figure("ration", "Ration"),
    tables.figure("carried", "Carried over"),
    tables.figure("left", "Left on Sunday"),
  ]
  live table = data_table.table(@rows, row => "{row.at}", @columns, tables.one_page)

  <data_table.Table table={@table} label="Week by week" cards={false}>
    view cell(row, field) {
      delivery = plan.get(row.at) else return
      match field {
        "boat" => "{words.short_boat_day(delivery.week)}"
        "fish" => "{delivery.fish.with_commas()}"
        "status" => <Badge standing={deliveries.standing(delivery, today)}/>
        else => for portion in delivery.portions { <PortionLine portion={portion} field={field}/> }
      }
    }
  </data_table.Table>
}

// A week in which the fish change size has two of these in each cell.
view PortionLine(portion: Portion, field: Str) {
  <div>
    match field {
      "pellet" => <PelletSize pellet={portion.pellet}/>
      "ration" => "{words.weight(portion.ration_mg)}"
      "carried" => "{words.leftover(portion.carried_mg)}"
      "sacks" => <b>{portion.sacks.with_commas()}</b>
      else => "{words.leftover(portion.left_mg())}"
    }
  </div>
}
