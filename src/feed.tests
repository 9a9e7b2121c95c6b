import test_tabs { css, open_tab }
import server/scenarios { TestClient, wait }
import ./boats
import ./cages
import ./main { play }
import ./orders
import ./testing/farm { Farm, change_table, load, sacks_of, seen_on }
import ./testing/samples { nursery, order_for }
import ./testing/screens { table_row }
import ./testing/users { join_by_form, joined, signed_in }

test "a farmer joins, and reads the table that a new depot starts with" with scenarios, test_tabs {
  play(() => {
    tab = open_tab("/")
    join_by_form(tab, "ann")
    tab.click("Feed table")
    expect not tab.is_visible("Change the table")
    cells = tab.texts(css("tbody td"))
    expect cells.size == 9 * 4
    expect cells[..4] == ["Weeks 1–2", "1 mm", "0.30 g", "2.1 kg"]
    expect cells[32..] == ["Weeks 25–28", "4.5 mm", "5.20 g", "36.4 kg"]
  })
}

test "a new table changes neither a loaded week nor one that's over" with scenarios {
  play(() => {
    Farm { ann, sam, id } = Farm(order_for("North"))
    finished = ann.send(Server.orders.place(order_for("Old", "2026-08-18")))
    load(sam, id, "2027-03-01")
    wait(24h * 14)
    before = (ann.send(Server.cages.one(id)), ann.send(Server.cages.one(finished)))
    change_table(sam, typed => {
      typed.sack_kg = 10
      for edit stage in typed.stages { stage.grams = 1.00 }
    })

    // 4 kg are left, and the fish now eat 35 kg a week.
    expect sacks_of(ann, id, 4) == [1, 0, 4, 3]
    expect ann.send(Server.cages.one(id)).plan[..2] == before.0.plan[..2]
    expect ann.send(Server.cages.one(finished)) == before.1
  })
}

test "a new table on Sunday doesn't put back the feed that was eaten since Monday" with scenarios {
  play(() => {
    Farm { ann, sam, id } = Farm(order_for("North"))
    load(sam, id, "2027-03-01")
    wait(24h * 13)
    change_table(sam, typed => {
      for edit stage in typed.stages { stage.grams = 0.20 }
    })

    // Of 14.5 kg, they've eaten 9 in six days, and eat 1 today. Next week they need 7.
    expect ann.send(Server.cages.one(id)).plan[2].portions[0].carried_mg == 4_500_000
    expect sacks_of(ann, id, 3) == [1, 0, 1]
  })
}

test "staff can't mark sacks of a weight that they didn't see" with scenarios {
  play(() => {
    Farm { sam, id, .. } = Farm(nursery())
    seen = seen_on(sam, id, "2027-03-01")
    change_table(sam, typed => { typed.sack_kg = 30 })
    expect sacks_of(sam, id, 1) == [2]
    expect sam.send(Server.boats.mark(seen, :loaded)) fails e
      and e.message.contains("changed since")
  })
}

test "a table is refused if it's empty, unclear, out of date or a farmer's" with scenarios {
  play(() => {
    (ann, sam) = (joined("ann"), signed_in("admin"))
    first = sam.send(Server.feed.to_edit())
    expect change_table(sam, typed => typed.stages.clear()) fails e
      and e.message.contains("one row")
    expect change_table(sam, typed => { typed.stages[3].until_week = 2 }) fails e
      and e.message.contains("same week")
    expect change_table(sam, typed => { typed.stages[3].id = 1 }) fails e
      and e.message.contains("same id")

    saving = Server.feed.save(Edit.of(first, TableForm { ..first, sack_kg: 50 }))
    expect ann.send(saving) fails e and e.kind is :forbidden
    change_table(sam, typed => { typed.sack_kg = 20 })
    expect sam.send(saving) fails e and e.code == "changed_elsewhere"
  })
}

test "staff add a row, remove another, and are told of a mistake" with scenarios, test_tabs {
  play(() => {
    tab = signed_in("admin").open_tab("/feed")
    tab.click("Change the table")
    tab.click("Remove row 9")
    tab.click("Add a row")
    tab.type("Row 9: up to week", "1")
    tab.type("Row 9: pellet, mm", "0.5")
    tab.type("Row 9: grams", "150")
    tab.type("Kilograms in a sack", "20")
    tab.click("Save the table")
    expect tab.is_visible("Enter from 0.01 to 50 grams.")
    tab.type("Row 9: grams", "0.15")
    tab.click("Save the table")
    expect table_row(tab, 1) == "Week 1 | 0.5 mm | 0.15 g | 1.1 kg"
    expect table_row(tab, 2) == "Week 2 | 1 mm | 0.30 g | 2.1 kg"
    expect tab.is_visible(
      "A sack holds 20 kg. Fish that are kept past week 24 stay on the last row."
    )
  })
}
