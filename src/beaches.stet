// Farmers type their beach freely, so one beach can have several spellings.
import extra/text_order
import ./names

// Takes the beach of each cage on a list as it was typed, and gives what the list shows for it.
// That's empty for a beach that's blank or invisible.
pub fn respelled(typed: [Text]) -> List<Text> {
  var chosen = Map<Text, Text>()
  for key, spellings in typed.group_by(it => names.as_read(it)) {
    chosen[key] = if key.is_empty() { "" } else { commonest(spellings) }
  }

  typed.map(it => chosen[names.as_read(it)])
}

// A tie goes to the first by character codes.
fn commonest(spellings: [Text]) -> Text {
  var best = "", most = 0
  for spelling, uses in spellings.group_by(it => it) {
    if uses.size > most or (uses.size == most and spelling < best) {
      (best, most) = (spelling, uses.size)
    }
  }

  best
}

// Alphabetical, whatever the capitals, with the blank one last.
pub fn in_order(beaches: [Text]) -> List<Text> {
  var sorted = beaches.sorted()  // This settles names that only differ in their accents.
  text_order.sort_by(edit sorted, it => names.as_read(it))
  sorted.sorted_by(it => it.is_empty())
}
