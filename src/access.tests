import calls { Edit, Seen }
import server/access_test { Customer }
import server/scenarios { TestClient, anonymous, wait }
import server/two_worlds
import ../share/order { Order }
import ../share/stocktake { Entry }
import ./account
import ./boats
import ./counts
import ./depot
import ./feed
import ./main { play }
import ./orders
import ./people
import ./stocktakes
import ./testing/farm { change_table, load, seen_on }
import ./testing/samples { day, order_for }
import ./testing/users { invited, joined, signed_in }

// This fails if a user can see or change what's another's, or use what's only for staff. It finds
// each export by itself.
test "each route keeps users apart" with scenarios {
  set_time_limit(5m)
  access_test.run(play, set_up_users, [
    :shared("/_calls/account/join"),
    :shared("/_calls/reset/*"),
    :shared("/_calls/feed/current"),
    :shared("/_calls/feed/today"),
    :shared("/_calls/orders/preview"),
  ])
}

// The test above lets a `:shared` route send anything. This one plays a scene twice, changing only
// a secret, and fails if any route then sends an outsider something different.
test "only staff can tell what a member's email address is" with scenarios {
  set_time_limit(5m)
  two_worlds.run(play, worlds => {
    (admin, (bo, _)) = (signed_in("admin"), invited("bo"))
    _ = worlds.secretly_either(
      owner: admin,
      outsiders: [bo, anonymous()],
      () => admin.post_call(Server.people.invite("Ann", "ann@example.com", :farmer)),
      () => admin.post_call(Server.people.invite("Ann", "amy@example.com", :farmer)),
    )
  })
}

test "a farmer can't tell that another has a cage" with scenarios {
  set_time_limit(5m)
  two_worlds.run(play, worlds => {
    (ann, bo) = (joined("ann"), joined("bo"))
    _ = worlds.secretly(
      owner: ann,
      outsiders: [copy bo, anonymous()],
      () => ann.post_call(Server.orders.place(order_for("North"))),
    )
    _ = bo.send(Server.orders.place(order_for("North")))
  })
}

test "a farmer can't tell which beaches others use, or how they spell them" with scenarios {
  set_time_limit(5m)
  two_worlds.run(play, worlds => {
    (ann, bo) = (joined("ann"), joined("bo"))
    _ = bo.send(Server.orders.place(order_for("Reef", "2026-09-14", beach: "dunga")))
    _ = worlds.secretly_either(
      owner: ann,
      outsiders: [copy bo, anonymous()],
      () => ann.post_call(Server.orders.place(order_for("North", beach: "Dunga"))),
      () => ann.post_call(Server.orders.place(order_for("North", beach: "Usenge"))),
    )
    _ = bo.send(Server.orders.suggested_beaches())
  })
}

// Ann and Cy each have a cage that's been through a lot, and Cy's is then put on hold. Bo tries
// their cages, and then does all that a farmer can with one of the same name.
test "a farmer can't tell that others' cages have had losses, stocktakes, loads or a hold"
    with scenarios {
  set_time_limit(10m)

  // sign_in is left out, since it would be tried with Cy's own password, and so rightly say that
  // she's disabled.
  two_worlds.run(
    play,
    worlds => {
      (ann, bo, (cy, cy_id), sam) = (joined("ann"), joined("bo"), invited("cy"), signed_in("admin"))
      listing = worlds.secretly(owner: sam, outsiders: [copy bo, anonymous()], () => {
        run_cages([copy ann, copy cy], sam)
        sam.send(Server.people.set_disabled(cy_id, true))
        sam.post_call(Server.depot.all_cages())
      })

      change_table(sam, typed => { typed.sack_kg = 20 })
      _ = bo.post_call(Server.account.sign_in("cy@example.com", "a-wrong-one"))
      for at in 0..2 { try_to_use(bo, listing.text_at("{at}.id")) }
      his = bo.send(Server.orders.place(short_order()))
      load(sam, his, "2027-03-15")
      try_to_use(bo, his)
    },
    except: ["POST /_calls/account/sign_in"],
  )
}

// Gives each farmer a cage that has had a loss, a recount, a stocktake, a load, a missed boat and
// an undo.
fn run_cages(farmers: [TestClient], staff: TestClient) {
  ids = farmers.map(farmer => farmer.send(Server.orders.place(short_order())))
  for at, id in ids {
    farmers[at].send(Server.counts.report_loss(id, 300))
    load(staff, id, "2027-03-01")
  }

  wait(24h * 8)
  for at, id in ids {
    farmers[at].send(Server.counts.recount(id, Seen.of(19_700), 19_000))
    farmers[at].send(Server.stocktakes.record(id, day("2027-03-09"), some_feed()))
    staff.send(Server.boats.mark(seen_on(staff, id, "2027-03-08"), :missed))
    load(staff, id, "2027-03-15")
    staff.send(Server.boats.undo(seen_on(staff, id, "2027-03-15")))
  }
}

// Its last boat is on 22 March. A longer plan would make the replies too large to compare.
fn short_order() -> Order { order_for("North", "2026-09-14", fish: 20_000) }

fn some_feed() -> List<Entry> { [Entry { pellet: 4.5, kg: 70.0 }] }

// Each of these has the arguments that would work on a cage like Ann's. Only the replies matter.
fn try_to_use(farmer: TestClient, id: Str) {
  (order, last_week) = (short_order(), weeks.week_of(day("2027-03-22")))
  _ = [
    farmer.post_call(Server.orders.preview(order.stocked_on, order.fish)),
    farmer.post_call(Server.counts.recount(id, Seen.of(19_000), 18_000)),
    farmer.post_call(Server.counts.report_loss(id, 19_001)),
    farmer.post_call(Server.stocktakes.record(id, day("2027-03-09"), some_feed())),
    farmer.post_call(Server.stocktakes.of_cage(id)),
    farmer.post_call(Server.orders.cancel(id, Seen.of(order))),
    farmer.post_call(Server.orders.set_last_boat(id, Edit.of(last_week, last_week - 1))),
    farmer.post_call(Server.orders.correct(id, Edit.of(order, Order { ..order, beach: "Dunga" }))),
  ]
}

// List what a lower role may use after `except`, so that a route that's added later is refused too.
const only_for_admins = """
  /_calls/people/* except /_calls/people/list /_calls/people/invite /_calls/people/withdraw
  /_calls/people/set_disabled
  """

// This is called for each of two users, on one server. If the test can't make an export work, it
// prints a line to add here, and a release waits for that.
fn set_up_users(name: Str) -> Customer {
  (user, signed_out, admin) = (joined(name), joined("old-{name}"), signed_in("admin"))
  expect signed_out.post("/_calls/sign_out", "").status() == 204
  ((clerk, _), (leaver, leaver_id)) =
    (invited("clerk-{name}", :staff), invited("left-{name}", :staff))
  id = user.send(Server.orders.place(order_for("{name} cage")))
  user.send(Server.stocktakes.record(id, user.send(Server.feed.today()), some_feed()))
  _ = leaver.send(Server.orders.place(order_for("left-{name} cage")))
  Customer {
    people: [user],
    staff: [copy admin, copy clerk],  // They may see every user's data.
    staff_only: [
      "/_calls/people/*", "/_calls/boats/*", "/_calls/depot/*", "/_calls/feed/to_edit",
      "/_calls/feed/save",
    ],
    refused: [(signed_out, "/_calls/account/my_name"), (clerk, only_for_admins)],
    leavers: [(leaver, admin.new_call(Server.people.set_disabled(leaver_id, true)))],
  }
}
