// The forms for placing and changing an order keep what's been entered, until it's saved or
// canceled.
import test_tabs { BrowserTab, css, open_tab, role }
import server/scenarios { TestClient, wait }
import ../share/order { Order }
import ../share/weeks
import ./cages
import ./main { play }
import ./orders
import ./testing/farm { Farm, load }
import ./testing/samples { day, like_north, north }
import ./testing/users { joined, sign_in_by_form, signed_in }

with scenarios, test_tabs

fn as_saved(farmer: TestClient, id: Str) -> Text {
  cage = farmer.send(Server.cages.one(id))
  "{cage.order.name}, {cage.order.beach}, {weeks.boat_day(cage.plan[cage.plan.size - 1].week)}"
}

fn unsaved(tab: BrowserTab) -> List<Text> { tab.texts(css(".unsaved")) }

const details_unsaved = "These details aren't saved yet."
const last_boat_unsaved = "This last boat isn't saved yet."

test "saving the details keeps a last boat that's been picked, and says that it isn't saved" {
  play(() => {
    Farm { ann, id, .. } = Farm(north())
    tab = ann.open_tab("/cages/{id}/change")
    tab.type("Last boat", "10 May 2027")
    tab.type("Cage name", "North 1")
    tab.click("Save the details")
    expect as_saved(ann, id) == "North 1, Dunga, 2027-04-12"
    expect tab.address() == "/cages/{id}/change" and unsaved(tab) == [last_boat_unsaved]
    expect tab.is_visible("The details are saved, but the last boat isn't yet.")
    tab.click("Save the last boat")
    expect tab.address() == "/cages/{id}" and tab.is_visible("Last boat 10 May 2027")
  })
}

test "saving the last boat keeps a beach that's been typed, and says that it isn't saved" {
  play(() => {
    Farm { ann, id, .. } = Farm(north())
    tab = ann.open_tab("/cages/{id}/change")
    tab.type("Beach", "Ogal")
    tab.type("Last boat", "10 May 2027")
    tab.click("Save the last boat")
    expect as_saved(ann, id) == "North, Dunga, 2027-05-10"
    expect tab.address() == "/cages/{id}/change" and unsaved(tab) == [details_unsaved]
    expect tab.is_visible("The last boat is saved, but the details aren't yet.")
    expect tab.value("Beach") == "Ogal"
    tab.click("Save the details")
    expect tab.address() == "/cages/{id}" and as_saved(ann, id) == "North, Ogal, 2027-05-10"
  })
}

test "a reload puts back what was typed in either form, and a beach that was picked" {
  play(() => {
    Farm { ann, id, .. } = Farm(north())
    (address, beach) = (each("/order", "/cages/{id}/change"), each("Dunga", "Du"))
    tab = ann.open_tab(address)
    tab.type("Cage name", "South")
    tab.type("Fish in the cage", "5000")
    tab.type("Beach", "Du")
    if beach == "Dunga" { tab.click(role(:option, "Dunga")) }
    tab.reload()
    expect ["Cage name", "Beach", "Fish in the cage"].map(it => tab.value(it))
      == ["South", beach, "5000"]
  })
}

test "a last boat that's been picked can still be saved after a new date has reset it" {
  play(() => {
    Farm { ann, id, .. } = Farm(north())
    tab = ann.open_tab("/cages/{id}/change")
    tab.type("Last boat", "10 May 2027")
    tab.type("Stocking date", "2026-10-19")
    for label in ["Save the details", "Save the last boat", "Keep mine", "Save the last boat"] {
      tab.click(label)
    }

    expect tab.address() == "/cages/{id}" and as_saved(ann, id) == "North, Dunga, 2027-05-10"
  })
}

test "a new order that was begun yesterday is offered back, and one that's placed isn't" {
  play(() => {
    tab = joined("ann").open_tab("/order")
    tab.type("Cage name", "South")
    tab.type("Fish in the cage", "5000")
    wait(13h)
    tab.reload()
    tab.click("Continue here")
    tab.click("Place the order")
    expect tab.is_visible("South") and tab.is_visible("Stocking date 1 Mar 2027")
    tab.visit("/order")
    expect not tab.screen().contains("South")
  })
}

test "a new order that's left at a sign-out is kept from the next person, and comes back" {
  play(() => {
    _ = (joined("ann"), joined("bo"))
    tab = open_tab("/order")
    sign_in_by_form(tab, "ann", "a-password")
    typed: List<Text> = ["Secret", "Hidden", "5000"]
    for at, field in detail_fields { tab.type(field, typed[at]) }

    change_user(tab, "bo")
    expect tab.is_visible("My cages") and not typed.any(it => tab.screen().contains(it))
    tab.click("Order feed for a cage")
    expect detail_fields.map(it => tab.value(it)) == ["", "", ""]
    expect not typed.any(it => tab.screen().contains(it))

    change_user(tab, "ann")
    tab.click("Order feed for a cage")
    expect detail_fields.map(it => tab.value(it)) == typed
  })
}

fn change_user(tab: BrowserTab, name: Str) {
  tab.click("Your account")
  tab.click("Sign out")
  sign_in_by_form(tab, name, "a-password")
}

test "a mark during an edit of the first count refuses it, and a reload lets the beach be saved" {
  play(() => {
    Farm { ann, id, .. } = Farm(north())
    tab = ann.open_tab("/cages/{id}/change")
    tab.type("Fish in the cage", "25000")
    tab.type("Beach", "Ogal")
    load(signed_in("admin"), id, "2027-03-01")
    tab.click("Save the details")
    expect tab.is_visible(
      "Sacks have been loaded, so the date and the first count can't be changed."
    )

    tab.reload()
    expect tab.value("Fish in the cage") == "20000" and tab.is_disabled("Fish in the cage")
    expect tab.screen().contains("couldn't be put back:\nFish in the cage\n25000\nBeach\nOgal\n")
    tab.type("Beach", "Ogal")
    tab.click("Save the details")
    expect tab.address() == "/cages/{id}" and as_saved(ann, id) == "North, Ogal, 2027-04-12"
  })
}

// ## Any steps, in any order

// The first of each is what North was ordered with, so a step can also take a change back.
table Choice | cage: Str | beach: Str | fish: Int | boat: Str       | boat_day: Str {
  first      | "North"   | "Dunga"    | 20_000    | "12 April 2027" | "2027-04-12"
  second     | "North 1" | "Du"       | 5_000     | "10 May 2027"   | "2027-05-10"
  third      | "South"   | ""         | 300       | "8 March 2027"  | "2027-03-08"
}

type Part = details | last_boat

type Step =
  | name(Choice)
  | beach(Choice)
  | pick_beach
  | fish(Choice)
  | last_boat(Choice)
  | save(Part)
  | cancel(Part)
  | keep_order
  | reload

type Steps = List<Step> where it.size <= 10

// `details` are the name, the beach and the count.
data Entries { details: List<Text>, last_boat: Choice = :first }

const detail_fields = ["Cage name", "Beach", "Fish in the cage"]

// Makes the step, if it's one that both forms have.
fn Entries.enter(edit self, tab: BrowserTab, step: Step) {
  (at, text): (Int, Text) = match step {
    :name(choice) => (0, choice.cage)
    :beach(choice) => (1, choice.beach)
    :pick_beach => (1, "Og")
    :fish(choice) => (2, "{choice.fish}")
    :reload => return tab.reload()
    else => return
  }

  tab.type(detail_fields[at], text)
  if step is :pick_beach { tab.click(role(:option, "Ogal")) }
  @details[at] = if step is :pick_beach { "Ogal" } else { text }
}

fn order_at_ogal(farmer: TestClient) {
  _ = farmer.send(Server.orders.place(Order { ..like_north("Reef"), beach: "Ogal" }))
}

test "a new order's form always has what was last entered" (steps: Steps) {
  set_time_limit(5m)
  play(() => {
    ann = joined("ann")
    order_at_ogal(ann)
    tab = ann.open_tab("/order")
    var entered = Entries { details: ["", "", ""] }
    for step in steps + [Step.reload] {
      entered.enter(tab, step)
      expect detail_fields.map(it => tab.value(it)) == entered.details
    }
  })
}

test "a change to an order is on its page, shown as unsaved, until it's saved or canceled" (
  steps: Steps,
) {
  set_time_limit(5m)
  play(() => {
    Farm { ann, id, .. } = Farm(north())
    order_at_ogal(ann)
    tab = ann.open_tab("/cages/{id}/change")
    var saved = Entries { details: ["North", "Dunga", "20000"] }
    var entered = copy saved
    for step in steps + [Step.reload] {
      match step {
        :last_boat(choice) => {
          tab.type("Last boat", choice.boat)
          entered.last_boat = choice
        }
        :save(:details) => {
          tab.click("Save the details")
          saved.details = entered.details
        }
        :save(:last_boat) => {
          tab.click("Save the last boat")
          saved.last_boat = entered.last_boat
        }
        :cancel(part) => {
          tab.click(
            css(
              "form:has({if part is :details { "input" } else { "select" }}) button",
              text: "Cancel",
            )
          )
          entered = copy saved
        }
        :keep_order => for label in ["Cancel the order", "Keep it"] { tab.click(label) }
        else => entered.enter(tab, step)
      }

      has_left = step is :save(_) | :cancel(_) and entered == saved
      expect tab.address() == if has_left { "/cages/{id}" } else { "/cages/{id}/change" }
      if has_left { tab.click("Change the order") }
      expect as_saved(ann, id)
        == "{saved.details[0]}, {saved.details[1]}, {saved.last_boat.boat_day}"
      expect detail_fields.map(it => tab.value(it)) == entered.details
      expect tab.value("Last boat") == "{weeks.week_of(day(entered.last_boat.boat_day))}"
      expect unsaved(tab).has(details_unsaved) == (entered.details != saved.details)
      expect unsaved(tab).has(last_boat_unsaved) == (entered.last_boat != saved.last_boat)
    }
  })
}
