// What's carried over after a new count or feed table, in a week that's already marked or closed.
import calls { Seen }
import test_tabs { css }
import server/scenarios { TestClient, kill, start, wait }
import ./boats
import ./cages { Meal }
import ./counts
import ./depot
import ./main { play }
import ./testing/farm { Farm, change_table, line_of, load, seen_on }
import ./testing/samples { day, north, order_for, summary }
import ./testing/screens { shortages_shown, table_row }

with scenarios

// Each portion of the cage's first weeks, as "pellet: ration - leftovers -> sacks", in grams.
fn weeks_of(viewer: TestClient, id: Str, count: Int) -> List<Text> {
  viewer.send(Server.cages.one(id)).plan[..count].flat_map(summary)
}

test "feed that lost fish didn't eat is carried over, and the loaded week stays as it was" {
  play(() => {
    Farm { ann, sam, id } = Farm(north())
    load(sam, id, "2027-03-01")
    wait(24h)
    ann.send(Server.counts.report_loss(id, 15_000))
    expected: List<Text> = [
      "4.0: 630000 - 0 -> 26",
      "4.0: 157500 - 425000 -> 0",
      "4.0: 157500 - 267500 -> 0",
      "4.5: 182000 - 0 -> 8",
    ]
    expect weeks_of(ann, id, 4) == expected
    expect sam.send(Server.depot.forecast()).boats[..4].map(it => it.sacks.sum(size => size.sacks))
      == [26, 0, 0, 8]
    for date in ["2027-03-08", "2027-03-15"] {
      expect sam.send(Server.boats.boat(day(date))).lines.is_empty()
    }

    expect line_of(sam, id, "2027-03-22").delivery.sacks() == 8
    kill()
    start([])
    expect weeks_of(ann, id, 4) == expected
    wait(24h * 14)
    expect weeks_of(ann, id, 4) == expected
  })
}

test "the next boat doesn't count on feed that recounted fish have eaten" with test_tabs {
  play(() => {
    Farm { ann, sam, id } = Farm(order_for("North", "2027-01-18", fish: 2_800))
    ann.send(Server.counts.report_loss(id, 1_400))
    load(sam, id, "2027-03-01")
    wait(24h)
    ann.send(Server.counts.recount(id, Seen.of(1_400), 2_800))
    expect weeks_of(ann, id, 2) == ["2.0: 14700 - 0 -> 1", "2.0: 29400 - 0 -> 2"]
    expect shortages_shown(ann, id) == ["The week of 1 March is 2.3 kg of 2 mm short."]
  })
}

test "a recount goes through a closed week and a loaded one" with test_tabs {
  play(() => {
    Farm { ann, sam, id } = Farm(order_for("North", fish: 10_000))
    ann.send(Server.counts.report_loss(id, 5_000))
    load(sam, id, "2027-03-01")
    wait(24h)
    wait(24h * 7)
    load(sam, id, "2027-03-15")
    ann.send(Server.counts.recount(id, Seen.of(5_000), 10_000))
    expect weeks_of(ann, id, 4) == [
      "1.0: 10500 - 0 -> 1",
      "1.0: 10500 - 14500 -> 0",
      "1.0: 21000 - 4000 -> 1",
      "1.0: 42000 - 0 -> 2",
    ]

    warnings: List<Text> = [
      "The week of 8 March is 5.0 kg of 1 mm short.",
      "The week of 15 March is 17.0 kg of 1 mm short.",
    ]
    expect shortages_shown(ann, id) == warnings
    wait(24h * 6)
    expect shortages_shown(ann, id) == warnings[1..]
  })
}

test "a loss goes through two loaded weeks, and the second follows it once it's undone" {
  play(() => {
    Farm { ann, sam, id } = Farm(north())
    load(sam, id, "2027-03-01")
    wait(24h)
    load(sam, id, "2027-03-08")
    ann.send(Server.counts.report_loss(id, 5_000))
    expect weeks_of(ann, id, 3)[1..] == ["4.0: 630000 - 20000 -> 25", "4.0: 472500 - 307500 -> 7"]
    sam.send(Server.boats.undo(seen_on(sam, id, "2027-03-08")))
    expect weeks_of(ann, id, 3)[1..] == ["4.0: 472500 - 155000 -> 13", "4.0: 472500 - 7500 -> 19"]
  })
}

test "a new table changes the weight that a loaded week feeds, and not its size" with test_tabs {
  play(() => {
    Farm { ann, sam, id } = Farm(order_for("North", "2026-11-09", fish: 20_000))
    load(sam, id, "2027-03-01")
    wait(24h)
    change_table(sam, typed => { typed.stages[5].until_week = 18 })
    expect ann.send(Server.cages.one(id)).todays_meal == Meal { pellet: 4.0, mg: 60_000_000 }
    expect ann.send(Server.cages.one(id)).shortages.is_empty()
    expect weeks_of(ann, id, 3)
      == ["4.0: 532000 - 0 -> 22", "3.0: 420000 - 0 -> 17", "4.0: 532000 - 114000 -> 17"]

    tab = ann.open_tab("/")
    expect tab.texts(css(".cage dd"))[1] == "60.0 kg of 4 mm"
    tab.click("North")
    expect tab.texts(css(".carry-over li"))
      == ["15 March carries over 114.0 kg of 4 mm, where 1 March shows 18.0 kg left."]
    tab.close()

    // The boat has gone, so an undo on Thursday changes none of that.
    wait(24h * 2)
    sam.send(Server.boats.undo(seen_on(sam, id, "2027-03-01")))
    expect ann.send(Server.cages.one(id)).todays_meal == Meal { pellet: 4.0, mg: 60_000_000 }
    expect weeks_of(ann, id, 1) == ["4.0: 532000 - 0 -> 22"]
  })
}

test "an undo frees a week's sizes if its boat hasn't gone" {
  play(() => {
    Farm { ann, sam, id } = Farm(order_for("North", "2026-11-09", fish: 20_000))
    load(sam, id, "2027-03-01")
    wait(24h)
    load(sam, id, "2027-03-08")
    change_table(sam, typed => { typed.stages[5].until_week = 18 })
    wait(24h * each(0, 6))
    sam.send(Server.boats.undo(seen_on(sam, id, "2027-03-08")))
    expect weeks_of(ann, id, 2) == ["4.0: 532000 - 0 -> 22", "3.0: 420000 - 0 -> 17"]
  })
}

test "the cage's page says why a week doesn't carry over what the last one left" with test_tabs {
  play(() => {
    Farm { ann, sam, id } = Farm(north())
    load(sam, id, "2027-03-01")
    wait(24h)
    tab = ann.open_tab("/cages/{id}")
    expect tab.count(css(".carry-over")) == 0
    ann.send(Server.counts.report_loss(id, 15_000))
    tab.reload()
    expect table_row(tab, 1) == "1 Mar | 26 | 4 mm | Loaded | 20,000 | 630.0 kg | 0.0 kg | 20.0 kg"
    expect table_row(tab, 2)
      == "8 Mar | 0 | 4 mm | No sacks needed | 5,000 | 157.5 kg | 425.0 kg | 267.5 kg"
    expect tab.has_text(
      css(".carry-over"),
      "A new count or feed table came after a week was marked",
    )
    expect tab.texts(css(".carry-over li"))
      == ["8 March carries over 425.0 kg of 4 mm, where 1 March shows 20.0 kg left."]
  })
}

test "a card's shortage warning is one sentence at any width" with test_tabs {
  play(() => {
    Farm { ann, sam, id } = Farm(order_for("North", "2027-01-18", fish: 2_800))
    ann.send(Server.counts.report_loss(id, 1_400))
    load(sam, id, "2027-03-01")
    wait(24h)
    ann.send(Server.counts.recount(id, Seen.of(1_400), 2_800))
    tab = ann.open_tab("/")
    for width in [320, 390, 1280] {
      tab.resize(width, 800)
      (sentence, size) = (css(".cage .alert > *"), css(".cage .alert .pellet"))
      expect tab.texts(sentence) == ["The week of 1 March is 2.3 kg of 2 mm short."]
      expect tab.bounding_box(sentence).overlaps(tab.bounding_box(size))
    }
  })
}
