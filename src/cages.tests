import test_tabs { BrowserTab, css }
import server/scenarios { TestClient, wait }
import ./boats
import ./counts
import ./main { play }
import ./orders
import ./people
import ./testing/farm { Farm, end_with, load, seen_on }
import ./testing/samples { like_north, north, nursery, order_for }
import ./testing/screens { ending_shown, figures, on_hand_shown, table_row }
import ./testing/users { invited, joined, signed_in }

with scenarios, test_tabs

test "a cage's screen shows each week's sum, and draws its sacks" {
  play(() => {
    Farm { ann, id, .. } = Farm(order_for("North", "2027-03-04"))
    tab = ann.open_tab("/cages/{id}")
    expect tab.count(css("tbody tr")) == 29
    expect table_row(tab, 1)
      == "1 Mar | 1 | 1 mm | Not loaded yet | 5,000 | 6.0 kg | 0.0 kg | 19.0 kg"
    expect table_row(tab, 2)
      == "8 Mar | 0 | 1 mm | No sacks needed | 5,000 | 10.5 kg | 19.0 kg | 8.5 kg"
    expect table_row(tab, 5)
      == "29 Mar | 0 1 | 1 mm 2 mm | Planned | 5,000 | 9.0 kg 20.0 kg | 21.0 kg 0.0 kg | 12.0 kg 5.0 kg"

    // They eat 63, 175, 728, 1,162 and 832 kg of the five sizes, so 3 + 7 + 30 + 47 + 34 sacks.
    expect figures(tab) == [
      "1 sack", "1 mm Not loaded yet", "5,000", "100% of 5,000", "Not stocked",
      "Last boat 13 Sept 2027", "121 sacks", "0 loaded so far",
    ]

    expect tab.texts(css(".bars .count"))[..6] == ["1", "0", "1", "1", "1", "2"]
    expect tab.attribute(css(".bars li:nth-child(17)"), "title")
      == "21 Jun: 2 sacks of 3 mm, 4 sacks of 4 mm"
    expect tab.texts(css(".chart .pellet")) == ["1 mm", "2 mm", "3 mm", "4 mm", "4.5 mm"]

    // The tallest bar has 8 sacks, and takes 88% of the height.
    expect (tab.attribute(css(".bars li:nth-child(6) .part"), "style") else "").contains("22%")
  })
}

test "a week that isn't loaded is late, and then missed" {
  play(() => {
    Farm { ann, id, .. } = Farm(order_for("North"))
    wait(24h * 6)
    tab = ann.open_tab("/cages/{id}")
    expect table_row(tab, 1) == "1 Mar | 1 | 1 mm | Late | 5,000 | 10.5 kg | 0.0 kg | 14.5 kg"
    expect figures(tab)[..2] == ["0 sacks", "No sacks needed"] and figures(tab)[4] == "Week 1"
    tab.click("My cages")
    expect tab.is_visible("This week's sacks aren't marked loaded. Ask the depot.")
    tab.close()

    wait(24h)
    monday = ann.open_tab("/cages/{id}")
    expect table_row(monday, 1) == "1 Mar | 0 | 1 mm | Missed | 5,000 | 10.5 kg | 0.0 kg | 0.0 kg"
    expect figures(monday)[..2] == ["1 sack", "1 mm Not loaded yet"]
      and figures(monday)[4] == "Week 2"
  })
}

test "a link to another farmer's cage shows nothing of it" {
  play(() => {
    id = joined("ann").send(Server.orders.place(order_for("North")))
    tab = joined("bo").open_tab("/cages/{id}")
    expect tab.is_visible("We can't find that cage. Its order may have been canceled.")
    expect not tab.received_text().contains("North")
  })
}

test "a farmer's first screen adds up their next boat, and lists only their cages" {
  play(() => {
    ann = joined("ann")
    _ = joined("bo").send(Server.orders.place(order_for("Not hers", "2027-01-04")))
    _ = ann.send(Server.orders.place(order_for("Cage 10", "2027-01-04", fish: 2_000)))
    _ = ann.send(Server.orders.place(order_for("Cage 2", "2026-12-10", beach: "Dunga")))
    _ = ann.send(Server.orders.place(order_for("Cage 3", "2027-03-10")))
    tab = ann.open_tab("/")

    // Cage 10 eats 30.8 kg. Cage 2 has three days at 11 kg, and four at 15.
    expect tab.texts(css(".next-boat .sack-list > span")) == ["6 sacks of 3 mm"]
    expect tab.texts(css(".cage h2")) == ["Cage 2", "Cage 3", "Cage 10"]
    expect tab.texts(css(".cage dd")).chunks(4).map(cells => cells.join(" | ")) == [
      "5,000 | 11.0 kg of 3 mm | Nothing | 4 sacks of 3 mm Not loaded yet",
      "5,000 | Nothing | Nothing | 1 sack of 1 mm Planned",
      "2,000 | 4.4 kg of 3 mm | Nothing | 2 sacks of 3 mm Not loaded yet",
    ]
    expect tab.is_visible("Week 12 · Dunga") and tab.is_visible("Boat on 8 Mar")
  })
}

test "a farmer whose sacks missed today's boat isn't told that none were needed" {
  play(() => {
    (ann, sam) = (joined("ann"), signed_in("admin"))
    sam.send(
      Server.boats.mark(
        seen_on(sam, ann.send(Server.orders.place(nursery())), "2027-03-01"),
        :missed,
      )
    )
    expect ann.open_tab("/").texts(css(".next-boat strong")) == ["They missed the boat"]
  })
}

type Fate = unmarked | loaded | missed | emptied | not_stocked

test "a farmer is told that no sacks are needed just when none of their cages needs any" {
  set_time_limit(3m)
  play(() => {
    fates = [each(Fate.all), each(Fate.missed, :emptied)]
    (ann, sam) = (joined("ann"), signed_in("admin"))
    for number, fate in fates {
      stocked_on = if fate is :not_stocked { "2027-03-08" } else { "2027-03-01" }
      id = ann.send(Server.orders.place(order_for("Cage {number}", stocked_on)))
      match fate {
        :loaded => load(sam, id, "2027-03-01")
        :missed => sam.send(Server.boats.mark(seen_on(sam, id, "2027-03-01"), :missed))
        :emptied => ann.send(Server.counts.report_loss(id, 5_000))
        :unmarked | :not_stocked => {}
      }
    }

    expect ann.open_tab("/").has_text(css(".next-boat"), "No sacks needed")
      == fates.all(fate => fate is :emptied | :not_stocked)
  })
}

test "an order whose last week is over is listed apart" {
  play(() => {
    ann = joined("ann")
    _ = ann.send(Server.orders.place(order_for("Old", "2026-08-18")))
    wait(24h * 7)
    tab = ann.open_tab("/")
    expect tab.count(css(".cage")) == 0
    expect tab.texts(css(".finished li")) == ["Old Stocked 18 Aug 2026 0 sacks"]
  })
}

test "two weeks in, the screens mark the right week, and count only the next boat" {
  play(() => {
    (ann, sam) = (joined("ann"), signed_in("admin"))

    // They eat 24.99 kg a week at first, so 10 g are left. In week 3, they eat twice as much.
    id = ann.send(Server.orders.place(order_for("North", fish: 11_900)))
    load(sam, id, "2027-03-01")
    wait(24h * 8)
    load(sam, id, "2027-03-08")
    tab = ann.open_tab("/")
    expect tab.texts(css(".next-boat .sack-list > span")) == ["2 sacks of 1 mm"]
    expect tab.count(css(".growth span")) == 28 and tab.count(css(".growth .ahead")) == 26
    tab.click("North")
    expect tab.texts(css(".bars .next .day")) == ["15"]
    expect tab.texts(css(".bars .gone .day")) == ["1", "8"]
  })
}

test "an opened sack never reads as a full one" {
  play(() => {
    ann = joined("ann")
    tab = ann.open_tab("/cages/{ann.send(Server.orders.place(order_for("Tiny", fish: 10)))}")
    expect table_row(tab, 1).ends_with("| 21 g | 0.0 kg | 24.9 kg")
  })
}

test "a cage's weeks show their ration and leftovers without scrolling sideways" {
  play(() => {
    Farm { ann, id, .. } = Farm(order_for("North", "2026-09-17", fish: 1_000_000))
    tab = ann.open_tab("/cages/{id}")
    for width in [320, 390, 700, 740, 768, 844, 1280] {
      tab.resize(width, 2000)
      cells = tab.bounding_boxes(css("tbody td"))
      expect cells.size == 5 * 8
      expect cells.all(it => it.width > 0.0 and it.x >= 0.0 and it.x + it.width <= F64(width))
      expect not tab.overflows_horizontally(css(".in-pane"))
    }
  })
}

test "on a card, each figure of a week with two sizes names its size" {
  set_time_limit(2m)
  play(() => {
    Farm { ann, id, .. } = Farm(order_for("C", "2026-09-17", fish: 20_000))
    tab = ann.open_tab("/cages/{id}")
    tab.resize(390, 2000)
    expect table_row(tab, 1)
      == [
        "1 Mar", "11 of 4 mm 17 of 4.5 mm", "4 mm 4.5 mm", "Not loaded yet", "20,000",
        "270.0 kg of 4 mm 416.0 kg of 4.5 mm", "0.0 kg of 4 mm 0.0 kg of 4.5 mm",
        "5.0 kg of 4 mm 9.0 kg of 4.5 mm",
      ].join(" | ")

    expect table_row(tab, 2)
      == "8 Mar | 29 | 4.5 mm | Planned | 20,000 | 728.0 kg | 9.0 kg | 6.0 kg"
    expect not tab.overflows_horizontally(css("html"))

    // The style sheet has to agree with the table about when its rows are cards.
    for (width, is_printing) in [(320, false), (848, false), (849, false), (720, true)] {
      tab.resize(width, 2000)
      tab.set_printing(is_printing)
      cells = tab.bounding_boxes(css("tbody tr:first-child td"))
      is_card = cells[7].y > cells[1].y + cells[1].height
      expect table_row(tab, 1).contains("270.0 kg of 4 mm") == is_card
    }
  })
}

test "what's on hand has this week's sacks from Tuesday, and never next week's" {
  play(() => {
    Farm { ann, sam, id } = Farm(north())
    load(sam, id, "2027-03-01")
    expect on_hand_shown(ann, id) == ["Nothing"]
    wait(24h)
    load(sam, id, "2027-03-08")
    expect on_hand_shown(ann, id) == ["560.0 kg of 4 mm"]
    wait(24h * 6)
    expect on_hand_shown(ann, id) == ["20.0 kg of 4 mm"]

    // The boat of 15 March counts as planned, until it's marked missed.
    wait(24h * 8)
    expect on_hand_shown(ann, id) == ["550.0 kg of 4 mm"]
    expect ann.open_tab("/cages/{id}").screen().contains("this week's sacks, as planned or as")
    sam.send(Server.boats.mark(seen_on(sam, id, "2027-03-15"), :missed))
    expect on_hand_shown(ann, id) == ["Nothing"]
  })
}

test "a size that the fish have outgrown is still on hand, down to its last grams" {
  play(() => {
    (ann, sam) = (joined("ann"), signed_in("admin"))

    // They eat 24.99 kg of 1 mm in their fourth week, and then 5.95 kg of 2 mm a day.
    id = ann.send(Server.orders.place(order_for("North", "2027-02-08", fish: 5_950)))
    load(sam, id, "2027-03-01")
    wait(24h * 8)
    expect on_hand_shown(ann, id) == ["10 g of 1 mm", "44.0 kg of 2 mm"]
  })
}

// ## An order that's running out

fn ending_notice(monday: Str, sunday: Str) -> Text {
  "This order's last boat is Monday {monday}. A later one must be chosen by Sunday {sunday}."
}

const later_boat = "Choose a later boat"

test "a farmer is told that an order is ending, in time to choose a later boat" {
  play(() => {
    Farm { ann, sam, id } = Farm(order_for("Old", "2026-08-18", fish: 20_000))
    load(sam, id, "2027-03-01")
    notice = ending_notice("1 March", "7 March")
    wait(24h * each(1, 0))
    expect ending_shown(ann, id) == ["{notice} {later_boat}"]
    expect sam.open_tab("/cages/{id}").texts(css(".ending")) == [notice]
  })
}

test "the next boat's summary says that an order is ending, until it has a later boat" {
  play(() => {
    Farm { ann, sam, id } = Farm(order_for("Old", "2026-08-18", fish: 20_000))
    load(sam, id, "2027-03-01")
    wait(24h)
    tab = ann.open_tab("/")
    expect tab.texts(css(".next-boat"))
      == ["Your sacks for Monday 8 March Old's order is ending, so this boat has nothing for it."]
    tab.click("{later_boat} for Old")
    tab.type("Last boat", "29 March 2027")
    tab.click("Save the last boat")
    tab.click("My cages")
    expect tab.texts(css(".next-boat")) == ["Your sacks for Monday 8 March 29 sacks of 4.5 mm"]
    tab.close()
    expect ending_shown(ann, id).is_empty()

    wait(24h * 20)
    expect ending_shown(ann, id).is_empty()
    wait(24h)
    expect ending_shown(ann, id) == ["{ending_notice("29 March", "4 April")} {later_boat}"]
  })
}

test "an order that has had its 60 weeks doesn't offer a later boat" {
  play(() => {
    Farm { ann, id, .. } = Farm(order_for("Old", "2026-08-18"))
    end_with(ann, id, "2027-10-11")
    wait(24h * 7 * 32)
    expect ending_shown(signed_in("ann"), id) == [
      "This order's last boat is Monday 11 October. It finishes on Sunday 17 October, and no order can run longer.",
    ]
  })
}

type MoreBoats = Int where 0 <= it <= 3
type DayOfMarch = Int where 1 <= it <= 21

// Their last boats are in March, and an emptied cage needs no sacks.
test "on any day, just the orders that are running out say so, and none reads as needing nothing" (
  first: (MoreBoats, Bool),
  second: (MoreBoats, Bool),
  today: DayOfMarch,
) {
  set_time_limit(5m)
  play(() => {
    ann = joined("ann")
    var ids = List<Text>()
    for number, (more_boats, is_emptied) in [first, second] {
      ids.push(ann.send(Server.orders.place(like_north("Cage {number}"))))
      end_with(ann, ids[number], "2027-03-{(1 + 7 * more_boats).zero_pad(2)}")
      if is_emptied { ann.send(Server.counts.report_loss(ids[number], 20_000)) }
    }

    wait(24h * (today - 1))
    tab = ann.open_tab("/")
    summary = tab.texts(css(".next-boat")).join("")
    var needs_nothing = not summary.is_empty()
    for number, (more_boats, is_emptied) in [first, second] {
      (monday, sunday) = (1 + 7 * more_boats, 7 + 7 * more_boats)
      notice = "{ending_notice("{monday} March", "{sunday} March")} {later_boat}"
      expect tab.texts(css(".cage:has(a[href='/cages/{ids[number]}']) .ending")).join("")
        == if monday - 6 <= today <= sunday { notice } else { "" }
      expect summary.contains("Cage {number}'s order is ending") == (monday < today <= sunday)
      if today <= sunday and (monday < today or not is_emptied) { needs_nothing = false }
    }

    expect summary.contains("No sacks needed") == needs_nothing
    expect summary.contains("sacks of")
      == [first, second].any(it => today <= 1 + 7 * it.0 and not it.1)
  })
}

// ## Staff who keep cages

test "a farmer who is made staff opens on the boat, and still has her own cages" {
  set_time_limit(2m)
  play(() => {
    (ann, ann_id) = invited("ann")
    _ = ann.send(Server.orders.place(north()))
    _ = joined("bo").send(Server.orders.place(like_north("Reef")))
    signed_in("admin").send(Server.people.set_role(ann_id, :staff))
    (tab, width) = (ann.open_tab("/"), each(320, 1280))
    tab.resize(width, 800)
    expect tab.is_visible("Boat of Monday 1 March")
    links = tab.bounding_boxes(css("nav a"))
    expect links.size == 6 and links.all(it => it.x >= 0.0 and it.x + it.width <= F64(width))
    tab.click("My cages")
    expect tab.texts(css(".cage h2")) == ["North"]
    expect tab.texts(css(".cage dd"))[1] == "90.0 kg of 4 mm"
    tab.click("Report losses in North")
    tab.type("Fish lost since your last report", "10000")
    tab.click("Take them off")
    expect tab.texts(css(".cage dd"))[1] == "45.0 kg of 4 mm"
  })
}

test "whoever opens the staff's My cages sees only their own" {
  play(() => {
    bo = joined("bo")
    _ = joined("ann").send(Server.orders.place(north()))
    _ = bo.send(Server.orders.place(like_north("Reef")))
    tab = bo.open_tab("/my-cages")
    expect tab.texts(css(".cage h2")) == ["Reef"] and not tab.received_text().contains("North")

    admins_tab = signed_in("admin").open_tab("/my-cages")
    expect admins_tab.has_text(css(".empty"), "You have no orders running.")
    expect admins_tab.count(css(".cage")) == 0
  })
}

type Owned = nothing | finished | running

test "whatever someone's role, their own cages read just as they did to them as a farmer" {
  set_time_limit(3m)
  play(() => {
    (role, owned) = (each(Role.all), each(Owned.all))
    (ann, ann_id) = invited("ann")
    _ = joined("bo").send(Server.orders.place(like_north("Reef")))
    if owned is not :nothing {
      _ = ann.send(Server.orders.place(order_for("Old", "2026-08-18")))
    }

    if owned is :running { _ = ann.send(Server.orders.place(north())) }
    wait(24h * 8)
    as_farmer = ann.open_tab("/").texts(css("main"))

    signed_in("admin").send(Server.people.set_role(ann_id, role))
    tab = ann.open_tab("/")
    expect tab.address() == if role is :farmer { "/" } else { "/boats" }
    link = css("nav a", text: "My cages")
    expect tab.is_visible(link) == (role is :farmer or owned is not :nothing)
    if tab.is_visible(link) {
      tab.click(link)
      expect tab.texts(css("main")) == as_farmer
      expect tab.texts(css("nav [aria-current]")) == ["My cages"]
    }
  })
}
