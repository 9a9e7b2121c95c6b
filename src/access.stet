// Who may see and change which cages. Queries and mutations get their cages from these functions,
// and don't test the user themselves.
import calls
import server/backend { Staff, User }
import server/private_rows { Private }
import ../share/delivery { Delivery }
import ../share/weeks { Week }
import ./cage { Cage }
import ./roles { Role }
import ./state { State }

pub data Found { id: Text, farmer_id: Text, cage: Cage }

pub fn read_for(user: User, stored: Private<Cage>) -> Cage? {
  // A farmer can read their own cages, and nobody else's.
  claim (result is not none) == (stored.owner == user.id or user.role >= Role.staff.rank())

  reader_id = if user.role >= Role.staff.rank() { stored.owner } else { user.id }
  stored.read(private_rows.read_as(reader_id))
}

pub fn may_change(user: User, found: Found) -> Bool { found.farmer_id == user.id }

// Another farmer's cage is refused in the same words as one that doesn't exist.
const no_such_cage = "We can't find that cage. Its order may have been canceled."

pub fn cage_to_read(db: State, user: User, id: Str) -> Found {
  stored = db.cages.get(id) else fail calls.not_found(no_such_cage)
  cage = read_for(user, stored) else fail calls.not_found(no_such_cage)
  Found { id, farmer_id: stored.owner, cage }
}

pub fn cage_to_change(db: State, user: User, id: Str) -> Cage {
  found = cage_to_read(db, user, id)
  if not may_change(user, found) { fail calls.forbidden("Only its farmer can change a cage.") }
  found.cage
}

// Oldest first.
pub fn own_cages(db: State, user: User) -> List<Found> {
  claim succeeds and has_no_repeats(result)
  claim succeeds and every found in result { is_saved(db, found) and found.farmer_id == user.id }
  claim succeeds and every id: Text {
    if db.is_farmer_of(user.id, id) {
      any found in result { found.id == id }
    }
  }

  db.cages.all_with_key(it => it.owner, user.id).keys().map(id => cage_to_read(db, user, id))
}

pub fn has_cages(db: State, user: User) -> Bool {
  claim result == any id: Text { db.is_farmer_of(user.id, id) }

  not db.cages.all_with_key(it => it.owner, user.id).keys().is_empty()
}

// The cages that the user may see, if their last boat is in this week or later.
pub fn visible_cages_fed_from(db: State, user: User, week: Week) -> List<Found> {
  claim succeeds and every found in result {
    is_saved(db, found)
      and found.cage.last_week >= week
      and (found.farmer_id == user.id or user.role >= Role.staff.rank())
  }

  if user.role >= Role.staff.rank() {
    ids_fed_from(db, week).map(id => cage_to_read(db, user, id))
  } else {
    own_cages(db, user).filter(found => found.cage.last_week >= week)
  }
}

// ## For the depot

// The server only supplies a Staff for someone of that rank.
pub fn read_for_depot(_staff: Staff, stored: Private<Cage>) -> Cage {
  stored.read(private_rows.read_as(stored.owner)) else panic("its owner can read it")
}

pub fn cage_for_depot(db: State, staff: Staff, id: Str) -> Found {
  stored = db.cages.get(id) else fail calls.not_found(no_such_cage)
  Found { id, farmer_id: stored.owner, cage: read_for_depot(staff, stored) }
}

// Every cage whose last boat is in this week or later.
pub fn cages_fed_from(db: State, staff: Staff, week: Week) -> List<Found> {
  claim succeeds and has_no_repeats(result)
  claim succeeds and every found in result { is_saved(db, found) and found.cage.last_week >= week }
  claim succeeds and every id: Text {
    if db.cage(id) is some(cage) and cage.last_week >= week {
      any found in result { found.id == id }
    }
  }

  // The index has each cage once, but the store's claims don't say so, and a Set's do.
  ids = Set.of(ids_fed_from(db, week)).into_list()
  ids.map(id => cage_for_depot(db, staff, id))
}

fn ids_fed_from(db: State, week: Week) -> List<Text> {
  claim every id in result { db.cage(id) is some(cage) and cage.last_week >= week }
  claim every id: Text {
    if db.cage(id) is some(cage) and cage.last_week >= week { result.has(id) }
  }

  db.cages.all_by(it => it.last_week).from(week).keys()
}

// Whether the depot's lists leave this week out. Sacks that were loaded before the hold still
// count.
pub fn is_held_back(db: State, found: Found, delivery: Delivery) -> Bool {
  delivery.status is :planned and db.on_hold.has(found.farmer_id)
}

// ## What the claims mean

pub spec fn is_saved(db: State, found: Found) -> Bool {
  db.cage(found.id) == found.cage and db.is_farmer_of(found.farmer_id, found.id)
}

pub spec fn has_no_repeats(cages: [Found]) -> Bool {
  every i in 0..cages.size {
    every j in 0..i { cages[i].id != cages[j].id }
  }
}
