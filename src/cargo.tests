// A season at a depot with two farmers, through the real server. After every step, the loading
// lists, the totals and the beaches are compared with sums over what the farmers are shown.
import calls { Seen }
import time { Date }
import server/scenarios { TestClient, kill, start, wait }
import ../share/feed_table { DailyRation, SackKg }
import ../share/stocktake { Entry, FoundKg }
import ./boats { Outcome }
import ./cages { CageView }
import ./counts
import ./depot
import ./main { play }
import ./orders
import ./people
import ./stocktakes
import ./testing/farm { change_table, end_with }
import ./testing/samples { order_for }
import ./testing/users { invited, signed_in }

// North and South are Ann's, and Reef is Bo's. North often needs no sacks, South changes size in
// midweek, and Reef's order ends with the boat of 15 March.
type Pen = north | south | reef

// It says which boat a step is for.
type Which = this_weeks | next_weeks

type Days = Int where 1 <= it <= 8
type Percent = Int where 0 <= it <= 100

type Step =
  | wait(Days)
  | lose(Pen, Percent)
  | recount(Pen, Percent)
  | stocktake(Pen, kg: Percent)
  | mark(Pen, Which, Outcome)
  | undo(Pen, Which)
  | end_with(Pen, Which)
  | new_table(SackKg)
  | hold_bo(Bool)
  | crash

type Steps = List<Step> where it.size <= 12

// `fixed` is a clerk's own record of each cage's weeks that are marked or over, as they were then.
// `gone` has each week whose boat has gone, as it was first seen with no mark or a loaded one.
type Depot {
  staff: TestClient,
  ann: TestClient,
  bo: TestClient,
  bo_id: Text,
  is_bo_held: Bool = false,
  ids: List<Text>,
  fixed: Map<(Text, Week), Delivery> = Map(),
  gone: Map<(Text, Week), Delivery> = Map(),
}

fn Depot.new() -> Depot {
  ((ann, _), (bo, bo_id)) = (invited("ann"), invited("bo"))
  ids: List<Text> = [
    ann.send(Server.orders.place(order_for("North", beach: "Dunga"))),
    ann.send(Server.orders.place(order_for("South", "2027-02-11", fish: 20_000))),
    bo.send(Server.orders.place(order_for("Reef", "2026-09-03", beach: "dunga"))),
  ]

  Depot { staff: signed_in("admin"), ann, bo, bo_id, ids }
}

fn Depot.farmer(self, pen: Pen) -> TestClient {
  if pen is :reef { @bo } else { @ann }
}

// Bo can't sign in while he's on hold, so the staff look for him.
fn Depot.shown(self, pen: Pen) -> CageView {
  viewer = if pen is :reef and @is_bo_held { @staff } else { @farmer(pen) }
  viewer.send(Server.cages.one(@ids[Int(pen)]))
}

fn boat_of(cage: CageView, which: Which) -> Date {
  weeks.boat_day(weeks.week_of(cage.today) + Int(which))
}

// The staff press a button that they aren't offered too, which has to be refused.
fn Depot.press(edit self, pen: Pen, which: Which, outcome: Outcome?) {
  cage = @shown(pen)
  lines = @staff.send(Server.boats.boat(boat_of(cage, which))).lines
  line = lines.first_where(it => it.consignment.cage_id == cage.id) else return
  seen = Seen.of(line.consignment)
  (reply, is_offered) = match outcome {
    some(:loaded) => (@staff.post_call(Server.boats.mark(seen, :loaded)), line.may_load)
    some(:missed) => (@staff.post_call(Server.boats.mark(seen, :missed)), line.may_miss)
    none => (@staff.post_call(Server.boats.undo(seen)), line.may_undo)
  }

  expect reply.status() == if is_offered { 200 } else { 400 }
  if is_offered and outcome is none { _ = @fixed.swap_remove((cage.id, line.delivery.week)) }
}

fn Depot.report(self, pen: Pen, percent: Percent, is_loss: Bool) {
  if pen is :reef and @is_bo_held { return }
  (cage, farmer) = (@shown(pen), @farmer(pen))
  (lost, counted) = (max(1, cage.fish * percent / 100), cage.order.fish * percent / 100)
  (reply, fish) = if is_loss {
    (farmer.post_call(Server.counts.report_loss(cage.id, lost)), cage.fish - lost)
  } else {
    (farmer.post_call(Server.counts.recount(cage.id, Seen.of(cage.fish), counted)), counted)
  }

  is_good = fish >= 0 and not cage.is_over
  expect reply.status() == if is_good { 200 } else { 400 }
  expect @shown(pen).fish == if is_good { fish } else { cage.fish }
}

// The farmer counts the size that they're feeding.
fn Depot.count_feed(self, pen: Pen, kg: Percent) {
  if pen is :reef and @is_bo_held { return }
  cage = @shown(pen)
  meal = cage.todays_meal else return
  entry = Entry { pellet: meal.pellet, kg: FoundKg.units(kg * 10) }
  @farmer(pen).send(Server.stocktakes.record(cage.id, cage.today, [entry]))
  expect @shown(pen).on_hand.first_where(it => it.pellet == meal.pellet)?.mg == kg * 1_000_000
}

fn Depot.apply(edit self, step: Step) {
  match step {
    :wait(days) => {
      wait(24h * days)

      // A session lasts 30 days.
      @staff = signed_in("admin")
      @ann = signed_in("ann")
      if not @is_bo_held { @bo = signed_in("bo") }
    }
    :lose(pen, percent) => @report(pen, percent, true)
    :recount(pen, percent) => @report(pen, percent, false)
    :stocktake(pen, kg) => @count_feed(pen, kg)
    :mark(pen, which, outcome) => @press(pen, which, outcome)
    :undo(pen, which) => @press(pen, which, none)
    :end_with(:reef, _) if @is_bo_held => {}
    :end_with(pen, which) => {
      cage = @shown(pen)
      end_with(@farmer(pen), cage.id, "{boat_of(cage, which)}") catch e {
        expect e.kind is :invalid
      }
    }
    :new_table(sack_kg) => change_table(@staff, typed => {
      typed.sack_kg = sack_kg
      typed.stages.reverse()
      typed.stages[8].grams = DailyRation.units(sack_kg)
    })
    :hold_bo(is_held) => {
      @staff.send(Server.people.set_disabled(@bo_id, is_held))
      if @is_bo_held and not is_held { @bo = signed_in("bo") }
      @is_bo_held = is_held
    }
    :crash => {
      kill()
      start([])
    }
  }
}

fn Depot.check_weeks(edit self, cage: CageView) {
  this_week = weeks.week_of(cage.today)
  for key, recorded in @fixed {
    if key.0 == cage.id {
      expect cage.plan.first_where(it => it.week == key.1) == recorded
    }
  }

  for at, delivery in cage.plan {
    has_gone = weeks.boat_day(delivery.week) < cage.today
    if has_gone and delivery.status is :planned | :loaded(_) {
      went = copy @gone.get_or_insert((cage.id, delivery.week), delivery)
      expect delivery.fish == went.fish and delivery.portions == went.portions
    }

    if delivery.week < this_week or delivery.status is :loaded(_) | :missed(_) {
      @fixed[(cage.id, delivery.week)] = delivery
    } else if not cage.plan[at..].any(it => it.status is :loaded(_) | :missed(_)) {
      expect delivery.status is :planned and (has_gone or delivery.fish == cage.fish)
    }
  }
}

// Each size's sacks, as "cage size: sacks".
fn sacks_on_list(id: Str, delivery: Delivery) -> List<Text> {
  delivery.portions.filter(it => it.sacks > 0).map(it => "{id} {it.pellet}: {it.sacks}")
}

fn Depot.check(edit self) {
  cages = Pen.all.map(pen => @shown(pen))
  for cage in cages { @check_weeks(cage) }

  for ahead, boat in @staff.send(Server.depot.forecast()).boats {
    var listed = List<Text>(), by_size = Map<Int, (Int, Int, Int)>(), with_sacks = 0
    var by_beach = Map<(Text, Int), (Int, Int)>()
    for cage in cages {
      delivery = cage.plan.first_where(it => it.week == boat.week) else continue
      if cage.farmer == "bo" and @is_bo_held and delivery.status is :planned { continue }
      listed.append(sacks_on_list(cage.id, delivery))
      if delivery.portions.any(it => it.sacks > 0) { with_sacks += 1 }
      for portion in delivery.portions.filter(it => it.sacks > 0) {
        edit total = by_size.get_or_insert(portion.pellet.units, (0, 0, 0))
        total.0 += portion.sacks
        if delivery.status is :loaded(_) { total.1 += portion.sacks }
        total.2 += portion.sacks * portion.sack_kg

        beach = cage.order.beach.lower_ascii()
        edit landed = by_beach.get_or_insert((beach, portion.pellet.units), (0, 0))
        landed.0 += portion.sacks
        if delivery.status is :loaded(_) { landed.1 += portion.sacks }
      }
    }

    expect boat.cages == with_sacks
    expect Map.of(boat.sacks, it => (it.pellet.units, (it.sacks, it.loaded, it.kg))) == by_size
    if ahead > 2 { continue }
    sent = @staff.send(Server.boats.boat(weeks.boat_day(boat.week)))
    on_list = sent.lines.flat_map(line => {
      line.consignment.sacks.map(it => "{line.consignment.cage_id} {it.pellet}: {it.sacks}")
    })

    expect on_list.sorted() == listed.sorted()
    at_beaches = sent.by_beach.flat_map(it => it.sacks.map(total => {
      ((it.beach.lower_ascii(), total.pellet.units), (total.sacks, total.loaded))
    }))

    expect at_beaches.size == by_beach.size and Map.of(at_beaches, it => it) == by_beach
  }
}

fn play_steps(steps: [Step]) {
  play(() => {
    var at_depot = Depot()
    at_depot.check()
    for step in steps {
      at_depot.apply(step)
      at_depot.check()
    }
  })
}

test "in any season, the lists, totals and farmers' weeks agree, and the past stays" (steps: Steps)
    with scenarios {
  set_time_limit(3m)
  play_steps(steps)
}

// Drawn steps seldom build on each other as these do.
test "a busy month keeps them in agreement too" with scenarios {
  play_steps([
    :mark(:north, :this_weeks, :loaded), :mark(:reef, :this_weeks, :loaded), :hold_bo(true),
    :wait(1), :mark(:south, :next_weeks, :loaded), :mark(:south, :this_weeks, :missed),
    :mark(:south, :next_weeks, :loaded), :lose(:south, 30), :wait(7), :new_table(20),
    :hold_bo(false), :mark(:north, :this_weeks, :loaded), :mark(:north, :next_weeks, :loaded),
    :recount(:north, 90), :crash, :undo(:north, :this_weeks), :undo(:north, :next_weeks),
    :end_with(:south, :next_weeks), :lose(:reef, 100), :lose(:reef, 1), :wait(8), :wait(8),
    :new_table(50), :recount(:reef, 50), :end_with(:south, :next_weeks),
  ])
}

test "so does a month of stocktakes" with scenarios {
  play_steps([
    :stocktake(:north, 30), :mark(:south, :this_weeks, :loaded), :stocktake(:south, 90), :wait(2),
    :stocktake(:reef, 5), :mark(:south, :next_weeks, :loaded), :stocktake(:south, 0), :crash,
    :undo(:south, :next_weeks), :lose(:north, 40), :wait(7), :new_table(20), :stocktake(:north, 0),
    :mark(:north, :next_weeks, :loaded), :hold_bo(true), :wait(8), :stocktake(:south, 100),
    :wait(4),
  ])
}
