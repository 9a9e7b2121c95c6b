// Farmers type their beach freely, so one beach can have several spellings.
import extra/text_order
import ./names

// Takes the beach of each cage on a list as it was typed, and gives what the list shows for it.
// That's empty for a beach that's blank or invisible.
pub fn respelled(typed: [Text]) -> List<Text> {
  claim result.size == typed.size
  claim every i, shown in result { is_spelling_of(names.as_read(typed[i]), shown, typed) }
  claim every i in 0..typed.size {
    every j in 0..typed.size {
      (result[i] == result[j]) == (names.as_read(typed[i]) == names.as_read(typed[j]))
    }
  }

  chosen = spellings_of(typed)
  typed.map(it => chosen[names.as_read(it)])
}

// Each of these beaches once, in order, apart from the blank one.
pub fn to_offer(typed: [Text]) -> List<Text> {
  claim every it in result { typed.has(it) and not names.as_read(it).is_empty() }
  claim every it in result { is_spelling_of(names.as_read(it), it, typed) }

  in_order(spellings_of(typed).values().filter(it => not it.is_empty()))
}

// The spelling to show for each beach, by how it's read.
fn spellings_of(typed: [Text]) -> Map<Text, Text> {
  claim every key, spelling in result { is_spelling_of(key, spelling, typed) }

  var chosen = Map<Text, Text>()
  for key, spellings in typed.group_by(it => names.as_read(it)) {
    invariant every name, spelling in chosen { is_spelling_of(name, spelling, typed) }

    chosen[key] = if key.is_empty() { "" } else { commonest(spellings) }
  }

  chosen
}

// A tie goes to the first by character codes.
fn commonest(spellings: [Text]) -> Text {
  claim spellings.is_empty() or is_commonest(result, spellings)

  var best = "", most = 0
  uses_of = spellings.group_by(it => it)
  for spelling, uses in uses_of {
    invariant most == 0 or (spellings.has(best) and most == spellings.count(it => it == best))
    invariant every other in spellings {
      _rest.has(other) or (most > 0 and wins(best, other, spellings))
    }

    if uses.size > most or (uses.size == most and spelling < best) {
      (best, most) = (spelling, uses.size)
    }
  }

  best
}

// Alphabetical, whatever the capitals, with the blank one last.
pub fn in_order(beaches: [Text]) -> List<Text> {
  claim is_permutation(result, beaches)

  var ranked = beaches.map(it => (rank(it), it))
  ranked.sort()
  ranked.map(it => it.1)
}

// The last part settles names that only differ in their accents.
fn rank(beach: Str) -> (Bool, Text, Text) {
  name = names.as_read(beach)
  (name.is_empty(), text_order.sort_key(name), name)
}

// ## What the claims mean

// Whether this is how a list with these beaches shows the one that's read as `name`.
pub spec fn is_spelling_of(name: Text, spelling: Text, typed: [Text]) -> Bool {
  if name.is_empty() { return spelling.is_empty() }
  is_commonest(spelling, typed.filter(it => names.as_read(it) == name))
}

spec fn is_commonest(best: Text, spellings: [Text]) -> Bool {
  spellings.has(best) and every other in spellings { wins(best, other, spellings) }
}

spec fn wins(best: Text, other: Text, spellings: [Text]) -> Bool {
  lead = spellings.count(it => it == best) - spellings.count(it => it == other)
  lead > 0 or (lead == 0 and best <= other)
}
