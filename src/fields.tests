test "a layer has at most 30 fields, and a field 200 choices of 60 characters" {
  over = each(0, 1)
  fields = List.filled_by(30 + over, i => Field { name: "{i}", kind: :text })
  many = Field { name: "a", kind: :choice, choices: List.filled_by(200 + over, i => "{i}") }
  long = Field { name: "a", kind: :choice, choices: [unicode.nfd("달").repeat(60 + over)] }
  sent: List<Field> = each(fields, [many], [long])
  if over == 0 {
    expect checked(sent).size == sent.size
  } else {
    expect checked(sent) fails error.Error { status: 400, .. }
  }
}

test "a note has at most 4,000 bytes of text in all, counted in NFC" {
  var values = Map<Text, Value>()
  values["a"] = :text(unicode.nfd("달").repeat(1000))
  values["b"] = :text("b".repeat(1000))
  expect normalized(values)["a"] == :text("달".repeat(1000))
  values["c"] = :text("c")
  expect normalized(values) fails error.Error { status: 400, .. }
}

test "a field can't be given twice by encoding its name in two ways" {
  var values = Map<Text, Value>()
  for name in [unicode.nfc("달"), unicode.nfd("달")] { values[name] = :integer(1) }
  expect normalized(values) fails error.Error { status: 400, .. }
}
