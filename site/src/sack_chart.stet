// A bar for each week's boat, as tall as its sacks, and colored by pellet size.
import locale
import ../../share/delivery { Delivery }
import ../../share/feed_table { Pellet }
import ../../share/totals { Total }
import ../../share/weeks { Week }
import ./pellets { PelletSize }
import ./words

pub data Bar { key week: Week, sacks: List<Total> }

pub fn bars_of(plan: [Delivery]) -> List<Bar> {
  plan.map(delivery => Bar { week: delivery.week, sacks: totals.by_pellet([delivery]) })
}

fn Bar.height(self) -> Int { @sacks.sum(total => total.sacks) }

fn Bar.description(self) -> Text {
  parts = @sacks.map(total => "{words.sacks(total.sacks)} of {pellets.size_text(total.pellet)}")
  "{words.short_boat_day(@week)}: {if parts.is_empty() { "no sacks" } else { parts.join(", ") }}"
}

// Smallest first.
pub fn sizes_in(bars: [Bar]) -> List<Pellet> {
  var sizes = List<Pellet>()
  for total in bars.flat_map(bar => bar.sacks) {
    if not sizes.has(total.pellet) { sizes.push(total.pellet) }
  }

  sizes.sorted_by(pellet => pellet.units)
}

pub view SackChart(bars: List<Bar>, next_boat: Week) {
  live tallest = max(1, bars.map(bar => bar.height()).max() else 0)

  <figure class="chart" class.crowded={bars.size > 16}>
    <ol class="bars" aria-label="Sacks on each boat">
      for bar in bars {
        day = weeks.boat_day(bar.week)
        <li
          title={bar.description()}
          class.gone={bar.week < next_boat}
          class.next={bar.week == next_boat}
        >
          <div class="bar">
            <span class="count">"{bar.height()}"</span>
            for total in bar.sacks.reversed() {
              <span
                class="part"
                style.height="{F64(total.sacks) * 88.0 / F64(@tallest)}%"
                style.background-color={pellets.color(total.pellet.units)}
              ></span>
            }
          </div>
          <span class="day">"{day.day}"</span>
          <span class="month">
            if day.day <= 7 or (bar.week == bars[0].week and (day.day <= 21 or bars.size <= 16)) {
              {locale.date(day, :short_month)}
            }
          </span>
        </li>
      }
    </ol>
    <figcaption>
      for pellet in sizes_in(bars) key pellet.units { <PelletSize pellet={pellet}/> }
    </figcaption>
  </figure>
}
