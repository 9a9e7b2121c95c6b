// How a week's sacks, and where they stand, are shown on every screen.
import time { Date }
import ../../share/delivery { Delivery }
import ../../share/totals { Total }
import ../../share/weeks
import ./pellets { PelletSize }
import ./words

pub table Standing | label: Str        | tone: Literal {
  late             | "Late"            | "warning"
  to_load          | "Not loaded yet"  | "primary"
  planned          | "Planned"         | "quiet"
  loaded           | "Loaded"          | "success"
  missed           | "Missed"          | "danger"
  none_needed      | "No sacks needed" | "quiet"
}

pub fn standing(delivery: Delivery, today: Date) -> Standing {
  if not delivery.needs_sacks() { return :none_needed }
  match delivery.status {
    :loaded(_) => :loaded
    :missed(_) | :passed => :missed
    :planned if delivery.is_late(today) => :late
    :planned if delivery.week == weeks.next_boat(today) => :to_load
    :planned => :planned
  }
}

pub view Badge(standing: Standing) {
  <span class="badge {standing.tone}">{standing.label}</span>
}

// As in "2 sacks of 3 mm", for each size.
pub view SackList(sacks: [Total]) {
  <span class="sack-list">
    for total in sacks {
      <span><b>{words.sacks(total.sacks)}</b>" of "<PelletSize pellet={total.pellet}/></span>
    }
  </span>
}
