// Reading back what a screen shows.
import test_tabs { BrowserTab, css }
import server/scenarios { TestClient }

// A row of the screen's table, counting from 1. If it has several, `within` selects one.
pub fn table_row(tab: BrowserTab, number: Int, within: Str = "main") -> Text {
  tab.texts(css("{within} tbody tr:nth-child({number}) td")).join(" | ")
}

pub fn figures(tab: BrowserTab) -> List<Text> { tab.texts(css(".stats dd")) }

pub fn on_hand_shown(farmer: TestClient, id: Str) -> List<Text> {
  on_card_and_page(farmer, id, ".on-hand > div", ".on-hand > div")
}

// The card mustn't have any other alert.
pub fn shortages_shown(farmer: TestClient, id: Str) -> List<Text> {
  on_card_and_page(farmer, id, ".alert", ".alert.danger")
}

pub fn ending_shown(farmer: TestClient, id: Str) -> List<Text> {
  on_card_and_page(farmer, id, ".ending", ".ending")
}

// The farmer's card and the cage's page have to say the same.
fn on_card_and_page(farmer: TestClient, id: Str, on_card: Str, on_page: Str) -> List<Text> {
  tab = farmer.open_tab("/")
  shown = tab.texts(css(".cage:has(a[href='/cages/{id}']) {on_card}"))
  tab.visit("/cages/{id}")
  expect tab.texts(css(on_page)) == shown
  tab.close()
  shown
}
