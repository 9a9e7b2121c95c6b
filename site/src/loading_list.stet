// The cages on one boat, with the buttons that mark them.
import calls
import fields
import format { Flat }
import icons { Icon }
import locale
import time { Date }
import extra/data_table
import widgets/dialog
import ../../share/weeks
import ../../src/beaches { ListedBeach }
import ../../src/boat_lines { Line }
import ../../src/boats { Boat }
import ./deliveries { Badge, SackList }
import ./tables

// What the table sorts, searches and filters by.
data LineRow { id: Text, cage: Text, farmer: Text, beach: Flat<ListedBeach>, status: Text }

LineRow is fields.Fields

fn LineRow.new(line: Line, today: Date) -> LineRow {
  LineRow {
    id: line.consignment.cage_id,
    cage: line.cage,
    farmer: line.farmer,
    beach: line.beach,
    status: deliveries.standing(line.delivery, today).label,
  }
}

// Whatever the table is sorted by, a farmer's cages are then in order.
fn rows_of(boat: Boat) -> List<LineRow> {
  var rows = boat.lines.map(line => LineRow(line, boat.today))
  locale.sort_by(edit rows, row => "{row.farmer} {row.cage}")
  rows
}

pub view LoadingList(boat: Boat) {
  // A boat's list is printed, so it's kept on one page.
  var query = data_table.Query { page_size: 1_000 }

  live lines = Map.of(boat.lines, line => (line.consignment.cage_id, line))
  live columns = [
    data_table.column("cage", "Cage"),
    data_table.column("farmer", "Farmer"),
    tables.beach_column(boat.lines.map(line => line.beach.value)),
    tables.drawn("sacks", "Sacks"),
    data_table.column("status", "Status", filter: true, searchable: false),
    data_table.actions_column("Mark", width: 272),
  ]
  live table = data_table.table(
    rows_of(boat),
    row => row.id,
    @columns,
    @query,
    default_sort: "beach_key",
    on.query: @query = value,
  )

  <data_table.Toolbar table={@table} class="screen-only"/>
  <data_table.Table
    table={@table}
    label="Cages on this boat"
    class="loading-list"
    empty="No cage needs sacks from this boat."
  >
    view cell(row, field) {
      line = @lines.get(row.id) else return
      match field {
        "cage" => <a href="/cages/{row.id}">{row.cage}</a>
        "beach_key" => "{row.beach.value.spelling}"
        "sacks" => <SackList sacks={line.consignment.sacks}/>
        "status" => <LineStatus line={line} today={boat.today}/>
        "actions" => <MarkButtons line={line} today={boat.today} key={(row.id, boat.week)}/>
        else => "{@table.cell_text(row, field)}"
      }
    }
  </data_table.Table>
  if @table.page_count > 1 { <data_table.Footer table={@table}/> }
}

view LineStatus(line: Line, today: Date) {
  <Badge standing={deliveries.standing(line.delivery, today)}/>
  if line.delivery.status is :loaded(mark) | :missed(mark) {
    <span class="muted">" {mark.by}"</span>
  }
}

view MarkButtons(line: Line, today: Date) {
  live decision = calls.deciding_on(line.consignment)
  live name = "{line.farmer}'s {line.cage}"

  // Undo takes the place of Mark loaded, so without the question a double tap would do both.
  action undo() {
    skip if running

    detail = if line.delivery.week < weeks.next_boat(today) {
      "That boat has gone, so it will have the sacks that it had when it was marked."
    } else {
      "The week will be open again, and worked out from the latest fish count."
    }

    if await dialog.confirm("Undo the mark on {@name}?", detail: detail, accept: "Yes, undo it") {
      await Server.boats.undo(@decision.seen)
    }
  }

  <div class="mark-buttons screen-only">
    if line.may_miss {
      <button
        class="ghost"
        aria-label="Mark missed: {@name}"
        on.click={await Server.boats.mark(@decision.seen, :missed)}
      >
        "Mark missed"
      </button>
    }
    if line.may_load {
      <button
        aria-label="Mark loaded: {@name}"
        on.click={await Server.boats.mark(@decision.seen, :loaded)}
      >
        <Icon name={icons.check}/>
        "Mark loaded"
      </button>
    }
    if line.may_undo {
      <button class="ghost" aria-label="Undo: {@name}" on.click={undo()}>"Undo"</button>
    }
    if line.is_held_up { <small class="muted">"Mark its previous boat first"</small> }
  </div>
}
