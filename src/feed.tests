import test_tabs { css, open_tab }
import server/scenarios
import ./account { join_by_form }
import ./main { play }

test "a farmer joins, and reads the table that a new depot starts with" with scenarios, test_tabs {
  play(() => {
    tab = open_tab("/")
    join_by_form(tab, "ann")
    tab.click("Feed table")
    cells = tab.texts(css("tbody td"))
    expect cells.size == 9 * 4
    expect cells[..4] == ["Weeks 1–2", "1 mm", "0.30 g", "2.1 kg"]
    expect cells[32..] == ["Weeks 25–28", "4.5 mm", "5.20 g", "36.4 kg"]
  })
}
