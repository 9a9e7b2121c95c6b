import tasks
import test_tabs { css }
import server/scenarios { TestClient, becomes_true, wait }
import ../share/feed_table { DailyRation, FeedTable, Pellet }
import ../share/weeks { Week }
import ./boats { Outcome }
import ./cages { CageView }
import ./feed
import ./main { play }
import ./testing/farm { Farm, change_table, load, sacks_of, seen_on }
import ./testing/samples { nursery, order_for }
import ./testing/screens { figures, table_row }
import ./testing/users { joined, signed_in }

with scenarios

test "a new count changes the weeks that aren't loaded, and no others" {
  play(() => {
    Farm { ann, sam, id } = Farm(nursery())
    load(sam, id, "2027-03-01")
    loaded = copy ann.send(Server.cages.one(id)).plan[0]
    ann.send(Server.counts.report_loss(id, 10_000))

    // Half the fish eat 21, 21, 42 and 42 kg, so 29 kg are left from the loaded week.
    expect sacks_of(ann, id, 4) == [2, 0, 2, 2]
    expect ann.send(Server.cages.one(id)).plan[0] == loaded

    // Undoing the mark opens the week to the new count.
    sam.send(Server.boats.undo(seen_on(sam, id, "2027-03-01")))
    expect sacks_of(ann, id, 4) == [1, 1, 2, 2]
  })
}

test "a loss doesn't put back feed that was eaten in a week with no sacks" {
  play(() => {
    Farm { ann, sam, id } = Farm(order_for("North"))
    load(sam, id, "2027-03-01")
    wait(24h * 14)
    ann.send(Server.counts.report_loss(id, 4_000))

    // 4 kg are left, and 1,000 fish need 4.2. If week 2 were redone, 12.4 kg would seem to be left.
    expect sacks_of(ann, id, 3) == [1, 0, 1]
  })
}

test "a loss on Sunday doesn't put back the feed that was eaten since Monday" {
  play(() => {
    Farm { ann, sam, id } = Farm(order_for("North"))
    load(sam, id, "2027-03-01")
    wait(24h * 13)
    ann.send(Server.counts.report_loss(id, 3_000))

    // Of 14.5 kg, they've eaten 9 in six days, and eat 0.6 today. Next week they need 8.4.
    expect ann.send(Server.cages.one(id)).plan[2].portions[0].carried_mg == 4_900_000
    expect sacks_of(ann, id, 3) == [1, 0, 1]
  })
}

test "a cage that's emptied in midweek gets no more sacks, and its leftovers stay eaten" {
  play(() => {
    Farm { ann, sam, id } = Farm(nursery())
    load(sam, id, "2027-03-01")
    wait(24h * 10)
    ann.send(Server.counts.report_loss(id, 20_000))

    // They had 8 kg and Monday's 50, and ate 18 from Monday to Wednesday.
    expect sacks_of(ann, id, 3) == [2, 2, 0]
    expect ann.send(Server.cages.one(id)).plan[2].portions[0].carried_mg == 40_000_000

    // If that was a slip, putting it right the same day leaves the plan as it was.
    ann.send(Server.counts.recount(id, Seen.of(0), 20_000))
    expect sacks_of(ann, id, 4) == [2, 2, 3, 4]
  })
}

test "staff who saw the sacks before a loss are stopped, unless the sacks are the same" {
  play(() => {
    Farm { ann, sam, id } = Farm(nursery())
    two_sacks = seen_on(sam, id, "2027-03-01")
    ann.send(Server.counts.report_loss(id, 10_000))
    expect sam.send(Server.boats.mark(two_sacks, :loaded)) fails e
      and e.message.contains("changed since")
    one_sack = seen_on(sam, id, "2027-03-01")
    ann.send(Server.counts.report_loss(id, 5))
    sam.send(Server.boats.mark(one_sack, :loaded))
  })
}

test "when a loss and a load race, the week is loaded as the staff saw it or not at all" {
  play(() => {
    simulate(only: [], () => {
      Farm { ann, sam, id } = Farm(nursery())
      seen = seen_on(sam, id, "2027-03-01")
      replies = tasks.map_index(2, i => {
        if i == 0 {
          sam.post_call(Server.boats.mark(seen, :loaded))
        } else {
          ann.post_call(Server.counts.report_loss(id, 10_000))
        }
      })

      expect replies[1].status() == 200
      expect sacks_of(ann, id, 4)
        == if replies[0].status() == 200 { [2, 0, 2, 2] } else { [1, 1, 2, 2] }
    })
  })
}

test "losses that arrive at once are all counted, until the fish run out" {
  play(() => {
    Farm { ann, id, .. } = Farm(nursery())
    replies = tasks.map_index(4, _ => ann.post_call(Server.counts.report_loss(id, 6_000)))
    expect replies.count(reply => reply.contains("The cage has only 2,000 fish.")) == 1
    ann.send(Server.counts.report_loss(id, 2_000))
    expect sacks_of(ann, id, 28).sum() == 0
  })
}

test "a loss is counted once, even if the server crashes or its disk fails" {
  play(() => {
    Farm { ann, id, .. } = Farm(nursery())
    same_call = ann.with_header("idempotency-key", "first-loss")
    _ = simulate(() => same_call.post_call(Server.counts.report_loss(id, 300)))
    same_call.send(Server.counts.report_loss(id, 300))
    expect ann.send(Server.cages.one(id)).fish == 19_700
  })
}

test "a recount can't wipe out a loss that it didn't see, or go over the order" {
  play(() => {
    Farm { ann, id, .. } = Farm(nursery())
    ann.send(Server.counts.report_loss(id, 500))
    expect ann.send(Server.counts.recount(id, Seen.of(20_000), 19_900)) fails e
      and e.message.contains("count has changed")
    expect ann.send(Server.counts.recount(id, Seen.of(19_500), 20_001)) fails e
      and e.message.contains("more than the 20,000")
    ann.send(Server.counts.recount(id, Seen.of(19_500), 20_000))
  })
}

test "only its farmer reports on a cage, and only until its order is over" {
  play(() => {
    Farm { ann, id, .. } = Farm(order_for("Old", "2026-08-18"))
    report = each(Server.counts.report_loss(id, 1), Server.counts.recount(id, Seen.of(5_000), 1))
    expect joined("bo").send(report) fails e and e.kind is :not_found
    expect signed_in("admin").send(report) fails e and e.kind is :forbidden
    wait(24h * 7)
    expect ann.send(report) fails e and e.message.contains("has finished")
  })
}

// ## Against a farmer's shed

type Days = Int where 0 <= it <= 3
type Percent = Int where 0 <= it <= 100
type Few = Int where 1 <= it <= 3

type Which = this_weeks | next_weeks

// A new table has one pellet size, and a ration in tenths of a gram.
type Change =
  | lose(Percent)
  | recount(Percent)
  | new_table(size: Few, tenths: Few)
  | mark(Which, Outcome)
  | undo(Which)

type Changes = List<(Days, Change)> where it.size <= 10

// `shed` is the milligrams of each pellet size. It's overdrawn until the week's sacks are marked.
// `tables` has the feed table as it was when each week was marked, or else its Monday ended.
type ShedModel {
  farmer: TestClient,
  staff: TestClient,
  id: Text,
  shed: Map<Int, Int> = Map(),
  tables: Map<Week, FeedTable> = Map(),
}

fn ShedModel.apply(edit self, change: Change) {
  cage = @farmer.send(Server.cages.one(@id))
  match change {
    :lose(percent) => if cage.fish > 0 {
      @farmer.send(Server.counts.report_loss(@id, max(1, cage.fish * percent / 100)))
    }
    :recount(percent) =>
      @farmer.send(Server.counts.recount(@id, Seen.of(cage.fish), cage.order.fish * percent / 100))
    :new_table(size, tenths) => change_table(@staff, typed => {
      for edit stage in typed.stages {
        stage.pellet = Pellet.units(size * 10)
        stage.grams = DailyRation.units(tenths * 10)
      }
    })
    :mark(which, _) | :undo(which) => {
      boat_day = weeks.boat_day(weeks.week_of(cage.today) + Int(which))
      for line in @staff.send(Server.boats.boat(boat_day)).lines {
        seen = Seen.of(line.consignment)
        match change {
          :mark(_, :loaded) if line.may_load => @staff.send(Server.boats.mark(seen, :loaded))
          :mark(_, :missed) if line.may_miss => @staff.send(Server.boats.mark(seen, :missed))
          :undo(_) if line.may_undo => @staff.send(Server.boats.undo(seen))
          else => {}
        }
      }
    }
  }

  feed = @farmer.send(Server.feed.current())
  for delivery in @farmer.send(Server.cages.one(@id)).plan {
    if delivery.status is :planned and weeks.boat_day(delivery.week) >= cage.today {
      _ = @tables.swap_remove(delivery.week)
    } else if not @tables.has(delivery.week) {
      @tables[delivery.week] = feed
    }
  }
}

// The farmer feeds what "Feed today" says.
fn ShedModel.feed_fish(edit self, cage: CageView) {
  meal = cage.todays_meal else panic("the order is running")
  age = time.days_between(cage.order.stocked_on, cage.today)
  feed = @farmer.send(Server.feed.current())
  expect meal.mg == cage.fish * feed.stage_at(age).grams.units * 10
  expect meal.pellet == (@tables.get(weeks.week_of(cage.today)) else feed).stage_at(age).pellet
  @shed.get_or_insert(meal.pellet.units, 0) -= meal.mg
}

// On Sunday night, the staff load this week's sacks if they haven't marked them yet.
fn ShedModel.end_day(edit self) {
  cage = @farmer.send(Server.cages.one(@id))
  @feed_fish(cage)
  at = weeks.week_of(cage.today) - cage.plan[0].week
  if cage.today == cage.today.monday() {
    _ = @tables.get_or_insert(cage.plan[at].week, @farmer.send(Server.feed.current()))
  }

  is_sunday = time.days_between(weeks.boat_day(cage.plan[at].week), cage.today) == 6
  if is_sunday {
    is_open = cage.plan[at].status is :planned
    if is_open and cage.plan[at].sacks() > 0 { load(@staff, @id, "{cage.today}") }
    for portion in cage.plan[at].portions {
      @shed.get_or_insert(portion.pellet.units, 0) += portion.sacks * portion.sack_kg * 1_000_000
    }

    for size, edit left_mg in @shed {
      // Unless the boat was missed, the farmer has been warned of just what they ran short of.
      warnings =
        cage.shortages.filter(it => it.week == cage.plan[at].week and it.pellet.units == size)
      expect cage.plan[at].status is :missed(_) or warnings.sum(it => it.mg) == max(0, -left_mg)
      left_mg = max(0, left_mg)
    }

    if cage.plan[at + 1].status is :planned {
      for portion in cage.plan[at + 1].portions {
        expect portion.carried_mg == (@shed.get(portion.pellet.units) else 0)
      }
    }

    // A session lasts 30 days.
    @farmer = signed_in("ann")
    @staff = signed_in("admin")
  }

  wait(24h)
}

test "whatever changes on whatever day, what's carried over is what's in the shed" (
  changes: Changes,
) {
  set_time_limit(3m)
  play(() => {
    Farm { ann, sam, id } = Farm(order_for("North"))
    var model = ShedModel { farmer: ann, staff: sam, id }
    for (days, change) in changes {
      for _ in 0..days { model.end_day() }
      model.apply(change)
    }

    for _ in 0..14 { model.end_day() }
  })
}

// ## Through the page

test "a farmer reports too many losses, puts that right, and sees the plan follow" with test_tabs {
  play(() => {
    Farm { ann, sam, id } = Farm(nursery())
    load(sam, id, "2027-03-01")
    (tab, depot) = (ann.open_tab("/"), sam.open_tab("/boats?day=2027-03-15"))
    tab.click("Report losses in Nursery")
    tab.type("Fish lost since your last report", "50000")
    tab.click("Take them off")
    expect tab.is_visible("The cage has only 20,000 fish.")
    tab.type("Fish lost since your last report", "15000")
    tab.click("Take them off")
    expect tab.texts(css(".cage dd"))[..2] == ["5,000", "1.5 kg of 1 mm"]

    // The saved number mustn't come back into the field, where it could be sent again.
    tab.click("Report losses in Nursery")
    expect tab.value("Fish lost since your last report") == ""
    tab.click("Cancel")

    tab.click("All weeks of Nursery")
    tab.click("Report losses in Nursery")
    tab.click("Recount")
    tab.type("Fish in the cage now", "10000")
    tab.click("Save the count")
    expect figures(tab)[2..4] == ["10,000", "50% of 20,000"]
      and figures(tab)[7] == "2 loaded so far"
    expect table_row(tab, 1) == "1 Mar | 2 | 1 mm | Loaded | 20,000 | 42.0 kg | 0.0 kg | 8.0 kg"
    expect table_row(tab, 2)
      == "8 Mar | 0 | 1 mm | No sacks needed | 10,000 | 21.0 kg | 29.0 kg | 8.0 kg"
    expect tab.texts(css(".reports li"))
      == ["Recounted, from 5,000 1 Mar 2027 10,000 fish", "Lost 15,000 1 Mar 2027 5,000 fish"]
    expect becomes_true(15s, () => figures(depot).first() == "2 sacks")
    depot.click("Nursery")
    expect not depot.is_visible("Report losses")
  })
}
