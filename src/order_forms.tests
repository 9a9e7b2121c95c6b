// The forms for placing and changing an order keep what's been entered, until it's saved or
// canceled.
import test_tabs { BrowserTab, css, role }
import server/scenarios { TestClient }
import ../share/order { Order }
import ../share/weeks
import ./account { joined }
import ./main { play }
import ./orders { grown_order }
import ./cages

with scenarios, test_tabs

// Returns Ann, and the id of her cage at Dunga. Its last boat is on 12 April.
fn with_north() -> (TestClient, Text) {
  ann = joined("ann")
  id = ann.send(Server.orders.place(Order { ..grown_order(), beach: "Dunga" }))
  (ann, id)
}

fn as_saved(farmer: TestClient, id: Str) -> Text {
  cage = farmer.send(Server.cages.one(id))
  "{cage.order.name}, {cage.order.beach}, {weeks.boat_day(cage.plan[cage.plan.size - 1].week)}"
}

fn unsaved(tab: BrowserTab) -> List<Text> { tab.texts(css(".unsaved")) }

const details_unsaved = "These details aren't saved yet."
const last_boat_unsaved = "This last boat isn't saved yet."

test "saving the details keeps a last boat that's been picked, and says that it isn't saved" {
  play(() => {
    (ann, id) = with_north()
    tab = ann.open_tab("/cages/{id}/change")
    tab.type("Last boat", "10 May 2027")
    tab.type("Cage name", "North 1")
    tab.click("Save the details")
    expect as_saved(ann, id) == "North 1, Dunga, 2027-04-12"
    expect tab.address() == "/cages/{id}/change" and unsaved(tab) == [last_boat_unsaved]
    tab.click("Save the last boat")
    expect tab.address() == "/cages/{id}" and tab.is_visible("Last boat 10 May 2027")
  })
}

test "saving the last boat keeps a beach that's been typed, and says that it isn't saved" {
  play(() => {
    (ann, id) = with_north()
    tab = ann.open_tab("/cages/{id}/change")
    tab.type("Beach", "Ogal")
    tab.type("Last boat", "10 May 2027")
    tab.click("Save the last boat")
    expect as_saved(ann, id) == "North, Dunga, 2027-05-10"
    expect tab.address() == "/cages/{id}/change" and unsaved(tab) == [details_unsaved]
    expect tab.value("Beach") == "Ogal"
    tab.click("Save the details")
    expect tab.address() == "/cages/{id}" and as_saved(ann, id) == "North, Ogal, 2027-05-10"
  })
}

test "a reload puts back what was typed in either form, and a beach that was picked" {
  play(() => {
    (ann, id) = with_north()
    (address, beach) = (each("/order", "/cages/{id}/change"), each("Dunga", "Du"))
    tab = ann.open_tab(address)
    tab.type("Cage name", "South")
    tab.type("Fish in the cage", "5000")
    tab.type("Beach", "Du")
    if beach == "Dunga" { tab.click(role(:option, "Dunga")) }
    tab.reload()
    expect ["Cage name", "Beach", "Fish in the cage"].map(it => tab.value(it))
      == ["South", beach, "5000"]
  })
}
