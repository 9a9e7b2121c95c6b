// Farmers type their beach freely, so one beach can have several spellings.
import extra/text_order
import ./names

// Takes the beach of each cage on a list as it was typed, and gives what the list shows for it.
// That's empty for a beach that's blank or invisible.
pub fn respelled(typed: [Text]) -> List<Text> {
  chosen = spellings_of(typed)
  typed.map(it => chosen[names.as_read(it)])
}

// Each of these beaches once, in order, apart from the blank one.
pub fn to_offer(typed: [Text]) -> List<Text> {
  in_order(spellings_of(typed).values().filter(it => not it.is_empty()))
}

// The spelling to show for each beach, by how it's read.
fn spellings_of(typed: [Text]) -> Map<Text, Text> {
  var chosen = Map<Text, Text>()
  for key, spellings in typed.group_by(it => names.as_read(it)) {
    chosen[key] = if key.is_empty() { "" } else { commonest(spellings) }
  }

  chosen
}

// A tie goes to the first by character codes.
fn commonest(spellings: [Text]) -> Text {
  var best = "", most = 0
  for spelling, uses in spellings.group_by(it => it) {
    if uses.size > most or (uses.size == most and spelling < best) {
      (best, most) = (spelling, uses.size)
    }
  }

  best
}

// Alphabetical, whatever the capitals, with the blank one last.
pub fn in_order(beaches: [Text]) -> List<Text> {
  var ranked = beaches.map(it => (rank(it), it))
  ranked.sort()
  ranked.map(it => it.1)
}

// The last part settles names that only differ in their accents.
fn rank(beach: Str) -> (Bool, Text, Text) {
  name = names.as_read(beach)
  (name.is_empty(), text_order.sort_key(name), name)
}
