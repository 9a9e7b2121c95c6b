// What farmers and staff do in a scene, by the calls that the page would make.
import calls { Edit, Seen }
import server/scenarios { TestClient }
import ../../share/order { Order }
import ../../share/weeks
import ../boat_lines { Consignment, Line }
import ../boats
import ../cages
import ../feed { TableForm }
import ../orders
import ./samples { day }
import ./users { joined, signed_in }

// Ann and the id of her cage. Sam is the depot's admin.
pub data Farm { ann: TestClient, sam: TestClient, id: Text }

pub fn Farm.new(order: Order) -> Farm {
  ann = joined("ann")
  Farm { ann, sam: signed_in("admin"), id: ann.send(Server.orders.place(order)) }
}

// ## The farmer

pub fn correct_to(farmer: TestClient, id: Str, order: Order) {
  _ = farmer.send(
    Server.orders.correct(id, Edit.of(farmer.send(Server.cages.one(id)).order, order))
  )
}

pub fn end_with(farmer: TestClient, id: Str, date: Str) {
  plan = farmer.send(Server.cages.one(id)).plan
  change = Edit.of(plan[plan.size - 1].week, weeks.week_of(day(date)))
  _ = farmer.send(Server.orders.set_last_boat(id, change))
}

// The sacks in each of a cage's first weeks.
pub fn sacks_of(viewer: TestClient, id: Str, count: Int) -> List<Int> {
  viewer.send(Server.cages.one(id)).plan[..count].map(delivery => delivery.sacks())
}

// ## The depot

pub fn line_of(staff: TestClient, id: Str, date: Str) -> Line {
  lines = staff.send(Server.boats.boat(day(date))).lines
  copy (lines.first_where(it => it.consignment.cage_id == id) else panic("not on that boat"))
}

// What the depot's screen shows for a cage on one boat.
pub fn seen_on(staff: TestClient, id: Str, date: Str) -> Seen<Consignment> {
  Seen.of(line_of(staff, id, date).consignment)
}

pub fn load(staff: TestClient, id: Str, date: Str) {
  staff.send(Server.boats.mark(seen_on(staff, id, date), :loaded))
}

pub fn change_table(staff: TestClient, change: fn(edit TableForm)) {
  saved = staff.send(Server.feed.to_edit())
  var typed = copy saved
  change(edit typed)
  _ = staff.send(Server.feed.save(Edit.of(saved, typed)))
}
