import ./testing/samples { cage_called }

table Space   | text: Str {
  plain       | " "
  tab         | "\t"
  next_line   | "\u{85}"
  no_break    | "\u{a0}"
  thin        | "\u{2009}"
  narrow      | "\u{202f}"
  ideographic | "\u{3000}"
}

table Invisible      | text: Str {
  control            | "\u{1}"
  soft_hyphen        | "\u{ad}"
  zero_width_space   | "\u{200b}"
  zero_width_joiner  | "\u{200d}"
  left_to_right      | "\u{200e}"
  word_joiner        | "\u{2060}"
  variation_selector | "\u{fe0f}"
  byte_order_mark    | "\u{feff}"
  tag                | "\u{e0041}"
}

type Gap = List<Space> where it.size <= 3
type Insertions = List<(u8, Invisible)> where it.size <= 8

test "names clash whatever their spaces and invisible characters, and only if the rest is the same" (
  gaps: (Gap, Gap, Gap),
  insertions: Insertions,
) {
  var pieces: List<Text> = gaps.0.map(it => Text(it.text))
  pieces.extend(["c", "A", "f", "e", "\u{301}"])
  pieces.append(gaps.1.map(it => Text(it.text)))
  pieces.push("1")
  pieces.append(gaps.2.map(it => Text(it.text)))
  for (at, invisible) in insertions { pieces.insert(Int(at) % (pieces.size + 1), invisible.text) }

  cage = cage_called(pieces.join(""))
  expect cage.clashes_with(cage_called("Café 1")) == (not gaps.1.is_empty())
  expect cage.clashes_with(cage_called("Café1")) == gaps.1.is_empty()
  expect not cage.clashes_with(cage_called(each("Café 11", "Cafe 1")))
}
