// The example in README.md, step by step.
import test_tabs { BrowserTab, css, open_tab }
import server/scenarios { wait }
import ./main { play }
import ./testing/screens { table_row }
import ./testing/users { join_by_form, signed_in }

fn first_four_weeks(tab: BrowserTab) -> List<Text> { tab.texts(css("tbody td:nth-child(2)"))[..4] }

test "the README's first order gives the same figures on every day of the week"
    with scenarios, test_tabs {
  set_time_limit(3m)
  play(() => {
    weekday = each(0..7)
    wait(24h * weekday)
    farmer = open_tab("/")
    join_by_form(farmer, "ann")
    farmer.click("Order feed for a cage")
    farmer.type("Cage name", "Nursery")
    farmer.type("Beach", "Dunga")
    farmer.type("Fish in the cage", "20000")
    if weekday > 0 { farmer.type("Stocking date", "2027-03-08") }
    farmer.click("Place the order")
    expect farmer.count(css("tbody tr")) == 28 and first_four_weeks(farmer) == ["2", "2", "3", "4"]
    expect table_row(farmer, 3).contains("| 3 | 1 mm | Planned | 20,000 | 84.0 kg | 16.0 kg |")

    depot = signed_in("admin").open_tab("/boats")
    expect table_row(depot, 1, within: ".loading-list")
      .starts_with("Nursery | ann | Dunga | 2 sacks of 1 mm |")
    depot.click("Mark loaded: ann's Nursery")

    farmer.click("Report losses in Nursery")
    farmer.type("Fish lost since your last report", "10000")
    farmer.click("Take them off")
    expect first_four_weeks(farmer) == ["2", "0", "2", "2"]
    expect table_row(farmer, 2).contains("| 10,000 | 21.0 kg | 29.0 kg |")
  })
}
