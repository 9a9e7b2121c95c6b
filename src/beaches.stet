// Farmers type their beach freely, so one beach can have several spellings.
import fields
import json { Json }
import extra/text_order
import ./names

// A beach as one of the depot's lists shows it. `spelling` is the commonest on that list, and is
// empty for a beach that's blank or invisible. `key` is the same for any spelling.
pub data ListedBeach { spelling: Text, key: Text }

// A row holds one as a `Flat`, so that replies and tables have these as the row's own fields.
pub ListedBeach is Json {
  spelling as "beach"
  key as "beach_key"
}

pub ListedBeach is fields.Fields {
  spelling as "beach"
  key as "beach_key"
}

// Takes the beach of each cage on a list as it was typed, and gives what the list shows for it.
pub fn as_listed(typed: [Text]) -> List<ListedBeach> {
  claim result.size == typed.size
  claim every i, it in result {
    it.key == names.as_read(typed[i]) and is_spelling_of(it.key, it.spelling, typed)
  }

  claim every a in result {
    every b in result { (a.spelling == b.spelling) == (a.key == b.key) }
  }

  chosen = spellings_of(typed)
  typed.map(it => {
    key = names.as_read(it)
    ListedBeach { spelling: chosen[key], key }
  })
}

// Each of these beaches once, in order, apart from the blank one.
pub fn to_offer(typed: [Text]) -> List<Text> {
  claim every it in result { typed.has(it) and not names.as_read(it).is_empty() }
  claim every it in result { is_spelling_of(names.as_read(it), it, typed) }

  in_order(spellings_of(typed).values().filter(it => not it.is_empty()))
}

// The spelling to show for each beach, by how it's read.
fn spellings_of(typed: [Text]) -> Map<Text, Text> {
  claim every key, spelling in result { is_spelling_of(key, spelling, typed) }

  var chosen = Map<Text, Text>()
  for key, spellings in typed.group_by(it => names.as_read(it)) {
    invariant every name, spelling in chosen { is_spelling_of(name, spelling, typed) }

    chosen[key] = if key.is_empty() { "" } else { commonest(spellings) }
  }

  chosen
}

// A tie goes to the first by character codes.
fn commonest(spellings: [Text]) -> Text {
  claim spellings.is_empty() or is_commonest(result, spellings)

  var best = "", most = 0
  uses_of = spellings.group_by(it => it)
  for spelling, uses in uses_of {
    invariant most == 0 or (spellings.has(best) and most == spellings.count(it => it == best))
    invariant every other in spellings {
      _rest.has(other) or (most > 0 and wins(best, other, spellings))
    }

    if uses.size > most or (uses.size == most and spelling < best) {
      (best, most) = (spelling, uses.size)
    }
  }

  best
}

// Alphabetical, whatever the capitals, with the blank one last.
pub fn in_order(beaches: [Text]) -> List<Text> {
  claim is_permutation(result, beaches)

  var ranked = beaches.map(it => (rank(it), it))
  ranked.sort()
  ranked.map(it => it.1)
}

// The last part settles names that only differ in their accents.
fn rank(beach: Str) -> (Bool, Text, Text) {
  name = names.as_read(beach)
  (name.is_empty(), text_order.sort_key(name), name)
}

// ## What the claims mean

// Whether this is how a list with these beaches shows the one that's read as `name`.
pub spec fn is_spelling_of(name: Text, spelling: Text, typed: [Text]) -> Bool {
  if name.is_empty() { return spelling.is_empty() }
  is_commonest(spelling, typed.filter(it => names.as_read(it) == name))
}

spec fn is_commonest(best: Text, spellings: [Text]) -> Bool {
  spellings.has(best) and every other in spellings { wins(best, other, spellings) }
}

spec fn wins(best: Text, other: Text, spellings: [Text]) -> Bool {
  lead = spellings.count(it => it == best) - spellings.count(it => it == other)
  lead > 0 or (lead == 0 and best <= other)
}
